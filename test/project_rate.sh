#!/bin/sh
# Tests what the built library does with a project's rate.
exec hosts/cpp/run.sh project_rate_test
