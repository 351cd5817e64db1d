#!/bin/sh
# Runs the built program, $PROGRAM, with --first, on dumps that are large enough for several stages.
set -e

# Checks each kind of lookup against the first lines that the walk prints for each type by itself,
# and against how that ends.
expect_first_lines() {
  dump=$1
  types=$2
  count=$3
  shift 3
  {
    for type in $types; do "$PROGRAM" lookup "$dump" "$type" --walk "$@" 2> /dev/null |
      head -n "$count"; done
    "$PROGRAM" lookup "$dump" 999 --walk "$@" 2>&1 || echo "exit code $?"
  } > expected

  "$PROGRAM" index "$dump" a.index "$@" > /dev/null 2>&1 || [ $? = 1 ]
  expect_output "$PROGRAM" lookup "$dump" $types --first "$count" --index a.index
  expect_output "$PROGRAM" lookup "$dump" $types --first "$count" --walk "$@"
  for cores in 1 4; do
    expect_output env STET_CORES=$cores "$PROGRAM" lookup "$dump" $types --first "$count" "$@"
  done

  if [ $# = 0 ]; then
    cat "$dump" | expect_output "$PROGRAM" lookup /dev/stdin $types --first "$count"
  fi
}

expect_output() {
  { "$@" 2>&1 || echo "exit code $?"; } | cmp expected - || { echo "$* is wrong"; exit 1; }
}

"$PROGRAM" sample 48M > sample
for count in 1 40 6000 1000000; do expect_first_lines sample '1 64 33 1' $count; done
expect_first_lines sample '2 0 258 1' 3

# The truncated note comes long after each type has its notes.
expect_first_lines sample '1 2' 2 --length 40000001
grep -q 'exit code 1' expected

# The first note's payload is a whole sample, and the last note is truncated.
{ printf '\1\0\0\0\0\0\0\3'; cat sample sample; printf '\1\0\0\0\0\0\0\3'; } > nested
expect_first_lines nested '2 3' 2
expect_first_lines nested '1 2' 2 --offset 8

head -c 20000003 /dev/zero > zeros
expect_first_lines zeros '0 0' 200000
