#!/bin/sh
# Tries to make the library read a wrong time. An argument sets how many clips of each kind to try.
exec hosts/cpp/run.sh forgery_test "$@"
