#!/bin/sh
# Tests the built library's map of a recording.
exec hosts/cpp/run.sh map_test
