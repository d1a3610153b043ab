#!/bin/sh
# Tries the built program, $PROGRAM, in an empty folder.
set -eu

largest=9223372036854775807
for command in sheet key rivals; do
  for level in easy medium hard; do
    "$PROGRAM" $command $largest --level $level > printed
    "$PROGRAM" $command $largest -l $level -o saved
    test -s saved
    cmp printed saved
  done
done

# package.stet allows reading just the second operand, wherever the options stand.
echo 'Sam; RARAR; small' > class.txt
"$PROGRAM" mark 7 - --level easy < class.txt > printed
for arguments in "7 class.txt -l easy" "--level easy 7 ./class.txt" "7 -l easy class.txt"; do
  rm saved
  "$PROGRAM" mark -o saved $arguments
  cmp printed saved
done

gem='small round, no facets, 1 fleck'
"$PROGRAM" mark 7 - --add "$gem" < class.txt > printed
"$PROGRAM" mark --add "$gem" 7 class.txt | cmp printed -
"$PROGRAM" mark 7 --add "$gem" class.txt | cmp printed -

# Runs a shell line that has to refuse to save over class.txt.
expect_kept() {
  cp class.txt before
  code=0
  sh -c "$1" > printed 2> complaint || code=$?
  cmp class.txt before
  test $code = 2
  test ! -s printed
  grep -q 'would replace a class file' complaint
}

echo 'Ann; RARAR; small or step' > class.txt
expect_kept '"$PROGRAM" mark 7 - -o class.txt < class.txt'
expect_kept 'cat class.txt | "$PROGRAM" mark 7 - -o class.txt'

# With a heading, this is only known for a class file because it's the one being read.
printf 'Class 7a\nAnn; RARAR\n' > class.txt
ln -s class.txt link
expect_kept '"$PROGRAM" mark 7 - -o class.txt < class.txt'
expect_kept '"$PROGRAM" mark 7 - -o link < class.txt'
expect_kept '"$PROGRAM" mark 7 - -o class.txt <> class.txt'
expect_kept '"$PROGRAM" mark 7 /dev/stdin -o class.txt < class.txt'
expect_kept '{ read heading; "$PROGRAM" mark 7 - -o class.txt; } < class.txt'

# Looking for a class in an output that's a pipe would wait forever.
echo 'Ann; RARAR' > class.txt
"$PROGRAM" mark 7 class.txt > printed
mkfifo pipe
timeout 20 "$PROGRAM" mark 7 class.txt -o pipe &
timeout 20 cmp printed pipe
wait $!
cat class.txt | timeout 20 "$PROGRAM" mark 7 - -o /dev/stdout | cmp printed -
"$PROGRAM" mark 7 - -o /dev/stdout < class.txt > saved
cmp printed saved
