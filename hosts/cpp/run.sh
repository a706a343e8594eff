#!/bin/sh
# Builds the library and one of the programs in this folder, and runs that with the other arguments.
# Run it in the package's folder, as in `hosts/cpp/run.sh demo`.
set -eu

name=$1
shift

# Each program has a build of its own, since the scripts in test/ run side by side.
build="dist/hosts/$name"
stet build --lib c timecode.stet -o "$build" >&2
c++ -std=c++17 -O2 -pthread -Wall -Wextra -Werror -I"$build" "hosts/cpp/$name.cpp" "$build/libtimecode.a" -o "$build/$name"
exec "$build/$name" "$@"
