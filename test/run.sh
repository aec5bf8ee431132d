#!/bin/sh
# Tests the output and exit codes of the built program, $PROGRAM. It runs in an empty folder.
set -eu

# Runs a command, saves what it prints in the files out and err, and checks its exit code.
expect_exit() {
  expected_code=$1
  shift
  code=0
  "$@" > out 2> err || code=$?
  if [ "$code" != "$expected_code" ]; then
    echo "$*: expected exit code $expected_code, but got $code: $(cat err)"
    exit 1
  fi
}

expect_text() {
  grep -qF -- "$2" "$1" || { echo "expected '$2' in $1, but got: $(cat "$1")"; exit 1; }
}

printf 'object a 1\nrelease v1 1 a\n' > in
expect_exit 0 "$PROGRAM" --target 1 in
expect_text out 'drop  v1'

cat in | expect_exit 1 "$PROGRAM" --target 2
expect_text out 'At most: 1 byte in 1 object'

# Names that are digests take the quick reader, from a file, a redirection or a pipe.
digest=0123456789abcdef0123456789abcdef
printf 'release v1 1 %s\nobject %s 1' $digest $digest > hashed
expect_exit 0 "$PROGRAM" --target 1 hashed
expect_text out 'drop  v1'
mv out expected
expect_exit 0 "$PROGRAM" --target 1 < hashed
cmp out expected
cat hashed | expect_exit 0 "$PROGRAM" --target 1
cmp out expected
mkfifo pipe
cat hashed > pipe &
expect_exit 0 "$PROGRAM" --target 1 pipe
cmp out expected

# With begin and end the answer is the same, and without the end there's none.
{ echo begin; cat hashed; echo; } > cut
: > nothing
{ cat cut; echo end; } > whole
for way in '"$0" --target 1 $1' '"$0" --target 1 < $1' 'cat $1 | "$0" --target 1'; do
  expect_exit 0 sh -c "$way" "$PROGRAM" whole
  cmp out expected
  expect_exit 2 sh -c "$way" "$PROGRAM" cut
  expect_text err 'cut short'
  [ ! -s out ]
  expect_exit 2 sh -c "$way" "$PROGRAM" nothing
  expect_text err 'the listing is empty'
  [ ! -s out ]
done

# README.md's way to pick out one step's names.
printf 'release 2 5 a\nrelease 1 1 b\nrelease v3 1 b\nobject a 9\nobject b 9\n' > three
expect_exit 0 "$PROGRAM" --steps --target 18 three
[ "$(awk -v step=1 '$1 == "drop" && $NF == step { print $2 }' out | tr '\n' ' ')" = '1 v3 ' ]
[ "$(awk -v step=2 '$1 == "drop" && $NF == step { print $2 }' out)" = 2 ]

# A pattern is compared as the bytes that were given, even if it ends within a character.
printf 'release caf\303\251 1 a\nobject a 1\n' > accented
expect_exit 0 "$PROGRAM" --target 1 --cost "$(printf 'caf\303*=44')" accented
expect_text out 'at a cost of 44.'

# A warning changes neither the answer nor the exit code, even if it can't be written.
printf 'release live protected\n' | cat in - > guarded
expect_exit 0 "$PROGRAM" --target 1 --cost live=0 guarded
expect_text err 'matches only protected releases: live'
"$PROGRAM" --target 1 --cost live=0 guarded > unwarned 2> /dev/full
cmp out unwarned

code=0
"$PROGRAM" --target 1 in > /dev/full 2> err || code=$?
[ "$code" = 3 ]
expect_text err 'the output is incomplete'

expect_exit 2 "$PROGRAM" --target 1 missing
expect_text err 'no such file or folder'

expect_exit 0 "$PROGRAM" --help
expect_text out usage
