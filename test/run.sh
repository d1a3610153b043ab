#!/bin/sh
# Tries the built program, $PROGRAM, in an empty folder.
set -eu

test "$("$PROGRAM" | sort -u | wc -l)" -eq 16132
