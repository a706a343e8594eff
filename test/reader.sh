#!/bin/sh
# Tests the built library's events. An argument sets how many damaged recordings to try.
exec hosts/cpp/run.sh reader_test "$@"
