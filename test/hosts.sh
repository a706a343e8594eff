#!/bin/sh
# Builds the library, and runs the demo and the reader's tests against it. It runs in the package's folder.
set -eu

stet build --lib c timecode.stet -o dist/c
compile() {
  c++ -std=c++17 -O2 -pthread -Wall -Wextra -Werror -Idist/c "hosts/cpp/$1.cpp" dist/c/libtimecode.a -o "dist/$1"
}

compile demo
dist/demo > dist/demo.txt
diff hosts/cpp/demo.txt dist/demo.txt

compile reader_test
dist/reader_test

compile project_rate_test
dist/project_rate_test
