#!/bin/sh
# Tries the built program, $PROGRAM, in an empty folder.
set -eu

largest=9223372036854775807
for level in easy medium hard; do
  "$PROGRAM" sheet $largest --level $level > printed
  "$PROGRAM" sheet $largest -l $level -o saved
  test -s saved
  cmp printed saved
done
