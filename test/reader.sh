#!/bin/sh
# Tests that the built library reads every frame of unbroken play.
exec hosts/cpp/run.sh reader_test
