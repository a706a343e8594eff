#!/bin/sh
# Maps a whole day's audio and times the questions, which takes a few minutes. Run it in the
# package's folder.
set -eu

hosts/cpp/run.sh map_day_test 48000 13

# The worst case has each time in every take. A low sample rate gives the same map sooner.
hosts/cpp/run.sh map_day_test 8000 0
