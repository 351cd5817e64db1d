#!/bin/sh
# Runs the benchmark in the built program, $PROGRAM, on the real clock.
set -e

mkdir dumps
"$PROGRAM" sample 64M > dumps/large
"$PROGRAM" sample 1M > dumps/small
head -c 500001 dumps/small > dumps/cut
"$PROGRAM" bench dumps --time 200ms > out
cat out

[ "$(grep -c '^  walk .* per lookup .*B/s' out)" = 3 ]
[ "$(grep -c '^  index .* per lookup .*B/s' out)" = 3 ]
[ "$(grep -c '^  speedup .*x: the index is faster$' out)" = 3 ]

# It names the same truncated note as a lookup by the walk does.
offset=$("$PROGRAM" lookup --walk dumps/cut 0 2>&1 | sed 's/.*offset \([0-9]*\).*/\1/')
grep -q "^cut: .* truncated one at offset $offset\$" out
