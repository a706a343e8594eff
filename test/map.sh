#!/bin/sh
# Tests the built library's map of a recording. It runs in the package's folder.
set -eu

# It has a build of its own, since the other scripts may be running too.
stet build --lib c timecode.stet -o dist/map
c++ -std=c++17 -O2 -pthread -Wall -Wextra -Werror -Idist/map hosts/cpp/map_test.cpp dist/map/libtimecode.a -o dist/map_test
dist/map_test
