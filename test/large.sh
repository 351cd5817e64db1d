#!/bin/sh
# Runs the built program, $PROGRAM, on a note of the greatest length that the format allows, which
# puts the notes after it beyond 32-bit offsets. The dump is a sparse file, and takes 4 GiB of memory.
set -e

mkdir dumps
printf '\1\0\0\0\377\377\377\377' > dumps/huge
dd if=/dev/null of=dumps/huge bs=1 seek=4294967304 2> /dev/null
printf '\2\0\0\0\2\0\0\0hi\0\0' >> dumps/huge
printf '\2\0\0\0\3\0\0\0hi' >> dumps/huge

"$PROGRAM" index dumps/huge dumps/huge.index > out 2> err || [ $? = 1 ]
[ "$(cat out)" = 'type=1 notes=1 bytes=4294967295
type=2 notes=1 bytes=2' ]
grep -q 'offset 4294967316 runs past the end' err

for option in '' --walk '--index dumps/huge.index' '--first 1'; do
  code=0
  "$PROGRAM" lookup $option dumps/huge 2 > out 2> err || code=$?
  [ "$code" = 1 ]
  [ "$(cat out)" = 'type=2 offset=4294967304 length=2 payload=6869' ]
  grep -q 'offset 4294967316 runs past the end' err
done

"$PROGRAM" bench dumps --time 50ms > out
grep -q '^huge: 4.0 GiB, 2 notes, then a truncated one at offset 4294967316$' out
