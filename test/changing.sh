#!/bin/sh
# Runs the built program, $PROGRAM, on dumps that another program is writing.
set -e

# Writes this many notes of type 1, with payloads of 40 bytes or of 100.
short_notes() { printf '\1\0\0\0\50\0\0\0%040d' $(seq "$1"); }
long_notes() { printf '\1\0\0\0\144\0\0\0%0100d' $(seq "$1"); }

{ short_notes 400000; short_notes 1000; } > first
{ short_notes 400000; long_notes 9000; } > larger

# Looks up type 1 in a copy of `first`, and runs a command while the output is held up. With many
# cores, the lookup could have read the whole dump by then.
look_up_during() {
  change=$1
  shift
  cp first dump
  echo 0 > code
  { STET_CORES=2 "$PROGRAM" lookup dump 1 "$@" 2> err || echo $? > code; } | {
    dd bs=1 count=1 2> /dev/null
    "$change"
    cat
  } > out
}

# Checks the exit code, how many notes were printed, and all of standard error.
expect_ending() {
  ending="$(cat code) $(wc -l < out) $(cat err)"
  [ "$ending" = "$1 $2 $3" ] || { echo "$change: expected '$1 $2 $3', but got '$ending'"; exit 1; }
}

overwrite() { dd if=larger of=dump bs=1048576 conv=notrunc status=none; }
append() { long_notes 10 >> dump; }
rename() { mv dump renamed; cp larger dump; }

grew='notes: the dump grew during the lookup, and only its first 19248000 bytes were read'

look_up_during overwrite
expect_ending 1 400444 "$grew
notes: the note at offset 19247952 runs past the end of the section"

look_up_during overwrite --walk
expect_ending 0 401000 "$grew"

for option in '' --walk; do
  look_up_during append $option
  expect_ending 0 401000 "$grew"

  look_up_during append $option --offset 48
  expect_ending 0 400999 "$grew"

  look_up_during append $option --length 19248000
  expect_ending 0 401000 ''

  look_up_during rename $option
  expect_ending 0 401000 ''
done

# A pipe has no size to outgrow.
cat first | "$PROGRAM" lookup /dev/stdin 1 > out 2> err
expect_ending 0 401000 ''

# A dump of 128 MiB, whose first and last payloads are a counter.
{
  printf '\1\0\0\0\10\0\0\0%08d\2\0\0\0\330\377\377\7' 0
  head -c 134217688 /dev/zero
  printf '\1\0\0\0\10\0\0\0%08d' 0
} > counted
touch -t 200101010000 counted

# It pauses with the time of modification put back, so that only the time of change gives it away.
keep_counting() {
  for counter in $(seq 10000); do
    [ -e counting ] || break
    for place in 1 16777215; do
      printf %08d "$counter" | dd of=counted bs=8 seek=$place conv=notrunc status=none
    done
    touch -t 200101010000 counted
    sleep 0.01
  done
}

touch counting
trap 'rm counting; wait' EXIT
keep_counting &

# A lookup is refused, unless the writer stalls for a whole reading. It then has to print a version
# that the dump really had, in which the first counter may be one ahead of the last.
for _ in 1 2 3 4 5; do
  code=0
  "$PROGRAM" lookup counted 1 --walk > out 2> err || code=$?
  if [ "$code" = 0 ]; then
    set -- $(sed 's/.*payload=//; s/3\(.\)/\1/g' out)
    ahead=$(expr "$1" - "$2" || true)
    [ "$ahead" = 0 ] || [ "$ahead" = 1 ] || { echo "the counters $1 and $2 were mixed"; exit 1; }
  else
    [ "$code" = 2 ]
    [ ! -s out ]
    grep -q 'changed' err
  fi
done
