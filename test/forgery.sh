#!/bin/sh
# Tries to make the library read a wrong time. An argument sets how many filtered and mixed clips to try.
exec hosts/cpp/run.sh forgery_test "$@"
