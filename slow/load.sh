#!/bin/sh
# Times a built program on five lookups in a 4 GiB dump, and then on one bench of dumps up to that
# size. It makes the dumps, 5 GiB in all, if the folder doesn't have them yet.
#
#   slow/load.sh PROGRAM FOLDER
set -e

program=$1
dumps=$2

mkdir -p "$dumps"
for size in 4K 1M 64M 1G 4G; do
  [ -f "$dumps/$size.dump" ] || "$program" sample $size > "$dumps/$size.dump"
done

# Type 1 is the commonest, and no note has type 0.
for _ in 1 2 3 4 5; do
  bytes=$(env time -f 'lookup: %e s, %M KiB' "$program" lookup "$dumps/4G.dump" 1 16 33 64 0 | wc -c)
  [ "$bytes" = 1007768008 ]
done

env time -f 'bench: %e s, %M KiB' "$program" bench "$dumps"
