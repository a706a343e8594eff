#!/bin/sh
# Reads a whole day's audio, which takes a few minutes. Run it in the package's folder.
set -eu

stet build --lib c timecode.stet -o dist/c
c++ -std=c++17 -O2 -Wall -Wextra -Werror -Idist/c hosts/cpp/day_test.cpp dist/c/libtimecode.a -o dist/day_test
dist/day_test
