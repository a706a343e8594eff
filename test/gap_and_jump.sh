#!/bin/sh
# Tests which gaps and jumps are reported. An argument sets how many damaged recordings to try.
exec hosts/cpp/run.sh gap_and_jump_test "$@"
