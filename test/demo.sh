#!/bin/sh
# Checks that the demo prints what demo.txt says.
set -eu

mkdir -p dist
hosts/cpp/run.sh demo > dist/demo.txt
diff hosts/cpp/demo.txt dist/demo.txt
