#!/bin/sh
# Times a built program on lookups in a 4 GiB dump, with and without a saved index, and then on one
# bench of dumps up to that size. It makes the dumps, 5 GiB in all, if the folder doesn't have them
# yet.
#
#   slow/load.sh PROGRAM FOLDER
set -e

program=$1
dumps=$2

mkdir -p "$dumps"
for size in 4K 1M 64M 1G 4G; do
  [ -f "$dumps/$size.dump" ] || "$program" sample $size > "$dumps/$size.dump"
done

# Type 1 is the commonest, and no note has type 0.
for _ in 1 2 3 4 5; do
  bytes=$(env time -f 'lookup: %e s, %M KiB' "$program" lookup "$dumps/4G.dump" 1 16 33 64 0 | wc -c)
  [ "$bytes" = 1007768008 ]
done

index=$dumps/4G.index
env time -f 'index: %e s, %M KiB' "$program" index "$dumps/4G.dump" "$index" > /dev/null
[ $(($(wc -c < "$index") * 10)) -lt 4294967296 ]

# Prints the mean time of ten lookups, whose output goes to a pipe.
time_lookups() {
  started=$(date +%s%N)
  for _ in $(seq 10); do "$program" lookup "$dumps/4G.dump" "$@" | wc -c > /dev/null; done
  echo "lookup $*: $((($(date +%s%N) - started) / 10000)) us"
}

for type in 0 64 1; do
  [ "$("$program" lookup "$dumps/4G.dump" $type | cksum)" = \
    "$("$program" lookup "$dumps/4G.dump" $type --index "$index" | cksum)" ]
  time_lookups $type
  time_lookups $type --index "$index"
done

time_lookups 1 2 33
time_lookups 1 2 33 --first 2
time_lookups 1 --first 1 --index "$index"

env time -f 'bench: %e s, %M KiB' "$program" bench "$dumps"
