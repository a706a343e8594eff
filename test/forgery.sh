#!/bin/sh
# Tries to make the library read a wrong time. It runs in the package's folder.
set -eu

# It has a build of its own, since hosts.sh may be running too.
stet build --lib c timecode.stet -o dist/forgery
c++ -std=c++17 -O2 -Wall -Wextra -Werror -Idist/forgery hosts/cpp/forgery_test.cpp dist/forgery/libtimecode.a -o dist/forgery_test
dist/forgery_test "$@"
