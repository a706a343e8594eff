#!/bin/sh
# Maps a whole day's audio and times the questions, which takes a few minutes. Run it in the
# package's folder.
set -eu

stet build --lib c timecode.stet -o dist/c
c++ -std=c++17 -O2 -Wall -Wextra -Werror -Idist/c hosts/cpp/map_day_test.cpp dist/c/libtimecode.a -o dist/map_day_test
dist/map_day_test 48000 13

# The worst case has each time in every take. A low sample rate gives the same map sooner.
dist/map_day_test 8000 0
