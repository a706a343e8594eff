#!/bin/sh
# Reads a whole day's audio, which takes a few minutes. Run it in the package's folder.
exec hosts/cpp/run.sh day_test
