#!/bin/sh
# Tests the built library on generators that round their edges.
exec hosts/cpp/run.sh generator_test
