#!/bin/sh
# Runs the built program, $PROGRAM, on saved indexes.
set -e

fail() { echo "$1"; exit 1; }

# Runs a command, and checks its exit code, that it prints nothing, and a part of its message.
expect_refusal() {
  expected_code=$1
  message=$2
  shift 2
  code=0
  "$@" > out 2> err || code=$?
  [ "$code" = "$expected_code" ] && [ ! -s out ] && grep -qF -- "$message" err ||
    fail "$*: expected $expected_code and '$message', but got $code and '$(cat err)'"
}

# Indexes a dump, and checks that a lookup from that prints and ends as one by the walk does.
expect_same_as_walk() {
  dump=$1
  types=$2
  shift 2
  "$PROGRAM" index "$dump" "$dump.index" "$@" > list 2> /dev/null || [ $? = 1 ]
  { "$PROGRAM" lookup "$dump" $types --walk "$@" 2>&1 || echo "exit code $?"; } | cksum > expected
  for cores in 1 4; do
    { STET_CORES=$cores "$PROGRAM" lookup "$dump" $types --index "$dump.index" 2>&1 ||
      echo "exit code $?"; } | cksum > actual
    cmp expected actual || fail "the index of $dump differs from the walk on $cores cores"
  done
}

# This has more notes than are sorted at a time.
"$PROGRAM" sample 160M > sample
expect_same_as_walk sample '64 1' --length 20000001
expect_same_as_walk sample '1 16 33 64 0 1'
(ulimit -n 24 && expect_same_as_walk sample '33 34')

"$PROGRAM" lookup sample $(seq 0 65) --walk | cut -d ' ' -f 1,3 | awk -F '[= ]' '
  { notes[$2]++; bytes[$2] += $4 }
  END { for (t = 0; t <= 65; t++) if (notes[t]) print "type=" t, "notes=" notes[t], "bytes=" bytes[t] }
' | cmp - list

# The first note's payload is a whole sample, and the last note is truncated.
"$PROGRAM" sample 8M > small
{ printf '\1\0\0\0\0\0\200\0'; cat small small; printf '\1\0\0\0\0\0\0\3'; cat small; } > nested
expect_same_as_walk nested '1 2 1'
expect_same_as_walk nested '2 1' --offset 8

head -c 20000000 /dev/zero > zeros
expect_same_as_walk zeros '0 1'
[ "$(cat list)" = 'type=0 notes=2500000 bytes=0' ]

for size in 2K 4K 1M 64M; do
  "$PROGRAM" sample $size > sized
  "$PROGRAM" index sized sized.index > /dev/null
  [ $(($(wc -c < sized.index) * 10)) -lt "$(wc -c < sized)" ] || fail "$size's index is too large"
done

# Nothing waits for a pipe's writer.
mkfifo pipe
cp sized.index kept
expect_refusal 2 'pipe' "$PROGRAM" index pipe sized.index
expect_refusal 2 'pipe' sh -c 'cat small | "$PROGRAM" index /dev/stdin sized.index'
expect_refusal 2 'out of date' "$PROGRAM" lookup pipe 1 --index sized.index
expect_refusal 2 "can't be used" "$PROGRAM" lookup sized 1 --index pipe
cmp kept sized.index

ln -s sized soft.index
expect_refusal 2 'would replace the dump' "$PROGRAM" index sized soft.index
expect_refusal 3 "can't be written" "$PROGRAM" index sized missing/a.index
expect_refusal 3 'the output is incomplete' sh -c '"$PROGRAM" index sized sized.index > /dev/full'
expect_refusal 3 'the output is incomplete' \
  sh -c '"$PROGRAM" lookup sized 1 --index sized.index > /dev/full'

cp -p sized copy
expect_refusal 2 'out of date' "$PROGRAM" lookup copy 1 --index sized.index

# The dump grows while a lookup's output is held up.
echo 0 > code
{ "$PROGRAM" lookup sized 1 --index sized.index 2> err || echo $? > code; } | {
  dd bs=1 count=1 2> /dev/null
  cat small >> sized
  cat
} > /dev/null
[ "$(cat code) $(cat err)" = '2 notes: the index is out of date' ]

# Whenever index is killed, the old index or the new one is left.
"$PROGRAM" index sample new.index > /dev/null
for delay in 0.01 0.04 0.08 0.1 0.12 0.15; do
  cp kept sample.index
  timeout -s KILL $delay "$PROGRAM" index sample sample.index > /dev/null || true
  cmp -s sample.index kept || cmp sample.index new.index
done
