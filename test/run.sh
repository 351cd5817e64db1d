#!/bin/sh
# Tests the output and exit codes of the built program, $PROGRAM. It runs in an empty folder.
set -e

# Runs a command, saves what it prints in the files out and err, and checks its exit code.
expect_exit() {
  expected_code=$1
  shift
  code=0
  "$@" > out 2> err || code=$?
  if [ "$code" != "$expected_code" ]; then
    echo "$*: expected exit code $expected_code, but got $code: $(cat err)"
    exit 1
  fi
}

expect_text() {
  grep -qF -- "$2" "$1" || { echo "expected '$2' in $1, but got: $(cat "$1")"; exit 1; }
}

# One note of type 1, whose payload is "abc".
printf '\1\0\0\0\3\0\0\0abc\0' > whole
expect_exit 0 "$PROGRAM" lookup whole 1
expect_text out 'type=1 offset=0 length=3 payload=616263'

cat whole whole | head -c 22 > cut
expect_exit 1 "$PROGRAM" lookup cut 1
expect_text err 'offset 12 runs past the end'

# A dump can come through a pipe, but only as a whole.
expect_exit 0 sh -c 'cat whole | "$PROGRAM" lookup /dev/stdin 1'
expect_text out 'payload=616263'
expect_exit 2 sh -c 'cat whole | "$PROGRAM" lookup /dev/stdin 1 --length 12'

expect_exit 2 "$PROGRAM" lookup missing 1
expect_text err 'no such file or folder'

# A link can't lead out of a folder that has the first type's name, unless that's written another way.
mkdir 1
ln -s ../whole 1/link
expect_exit 2 "$PROGRAM" lookup 1/link 1
expect_text err 'access is denied'
expect_exit 0 "$PROGRAM" lookup 1/link 0x1
expect_text out 'payload=616263'

"$PROGRAM" sample 64K > sample
[ "$(wc -c < sample)" = 65536 ]
expect_exit 0 "$PROGRAM" lookup sample 1
expect_text out 'type=1 '

expect_exit 3 sh -c '"$PROGRAM" lookup whole 1 > /dev/full'

expect_exit 0 "$PROGRAM" --help
expect_text out usage
