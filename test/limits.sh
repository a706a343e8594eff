#!/bin/sh
# Shows the limits that README.md gives.
exec hosts/cpp/run.sh limits_test
