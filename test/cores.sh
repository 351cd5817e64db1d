#!/bin/sh
# Runs the built program, $PROGRAM, on dumps that are large enough to be indexed on several cores.
set -e

# Checks that a lookup by the index prints the same as one by the walk, and ends in the same way.
expect_same_as_walk() {
  { "$PROGRAM" lookup --walk "$@" 2>&1 || echo "exit code $?"; } | cksum > expected
  for cores in 1 4; do
    { STET_CORES=$cores "$PROGRAM" lookup "$@" 2>&1 || echo "exit code $?"; } | cksum > actual
    cmp expected actual || { echo "lookup $* differs from the walk on $cores cores"; exit 1; }
  done
}

"$PROGRAM" sample 32M > sample
expect_same_as_walk sample 1 16 33 64 0 1
expect_same_as_walk sample 64 1 --length 20000001

# It doesn't need many file descriptors.
(ulimit -n 24 && expect_same_as_walk sample 1 2)

# The first note's payload is a whole sample, and the last note is truncated.
{ printf '\1\0\0\0\0\0\0\2'; cat sample sample; printf '\1\0\0\0\0\0\0\3'; cat sample; } > nested
expect_same_as_walk nested 1 2 1
expect_same_as_walk nested 2 1 --offset 8

{ "$PROGRAM" lookup sample 1 2> err || echo $? > code; } | head -c 1 > /dev/null
[ "$(cat code)" = 141 ]
[ ! -s err ]

"$PROGRAM" lookup sample 1 2> err > /dev/full || echo $? > code
[ "$(cat code)" = 3 ]
grep -q 'the output is incomplete' err

# A lookup can't finish until its output is read, and this runs a command before then.
look_up_during() {
  echo 0 > code
  { "$PROGRAM" lookup sample 1 2> err || echo $? > code; } | {
    dd bs=1 count=1 2> /dev/null
    "$@"
    cat
  } | cksum > actual
}

add_to_sample() { cat nested >> sample; }
"$PROGRAM" lookup --walk sample 1 | cksum > expected
look_up_during add_to_sample
[ "$(cat code)" = 0 ]
cmp expected actual

# Nor is it disturbed by a change to the dump's name or mode.
rename_sample() { chmod 600 sample; mv sample renamed; }
"$PROGRAM" sample 32M > sample
look_up_during rename_sample
[ "$(cat code)" = 0 ]
cmp expected actual
mv renamed sample

look_up_during touch -t 200101010000 sample
[ "$(cat code)" = 2 ]
grep -q 'changed' err

"$PROGRAM" sample 64M > sample
look_up_during dd if=/dev/zero of=sample bs=1048576 count=70 conv=notrunc status=none
[ "$(cat code)" = 2 ]
grep -q 'changed' err

# The dump is replaced in place by one of the same size and time, as when both came from one archive.
"$PROGRAM" sample 32M > sample
head -c 33554432 /dev/zero > zeros
touch -t 200101010000 sample zeros
sleep 0.1
overwrite_sample() { sleep 0.5; cp -p zeros sample; }
look_up_during overwrite_sample
[ "$(cat code)" = 2 ] || { echo "an overwritten dump gave exit code $(cat code)"; exit 1; }
grep -q 'changed' err
