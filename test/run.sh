#!/bin/sh
# Tries the built program, $PROGRAM, in an empty folder.
set -eu

largest=9223372036854775807
for command in sheet key rivals; do
  for level in easy medium hard; do
    "$PROGRAM" $command $largest --level $level > printed
    "$PROGRAM" $command $largest -l $level -o saved
    test -s saved
    cmp printed saved
  done
done
