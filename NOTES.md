# Notes

## Open questions about the spec
- May `lookup --first N` leave a truncated note unreported, if it lies after the notes that were asked for? The ticket wants it to finish as soon as each type has its N. But rule 3 says that a lookup tells me of the truncated note, and without a saved index, only reading on to the section's end can find that. The ticket doesn't name rule 3, so the rule is kept: the lookup reads on, and exits with 1 if it finds one. Stopping would take a lookup of common types in 4 GiB from about 0.2 s to a few milliseconds, but exit code 0 would no longer mean that the section is whole.

## Rules that must always hold
1. For any dump and note type, the index gives me the same notes in the same order as the walk.
2. I get every note of my type that comes before the first truncated note, and no other. With `--first N`, I get the first N of those.
3. Both lookups stop at the first note whose declared length runs past the end of the section, and both tell me its offset. That's so with `--first` too, however late that note comes.
4. No payload that I'm given extends beyond the section.
5. I'm only shown a timing for inputs on which the walk and the index agreed, and both times are for all the types that are listed. The times and the speedup come from the same rounds.
6. When the difference between them can't be told from noise, I'm told so, and no speedup is claimed.
7. A throughput never counts a byte at or after the first truncated note.
8. A section with no whole note gets no time, throughput or speedup.
9. If a lookup left out the end of a section that grew while it ran, I'm told so.
10. A lookup from a saved index gives me just what the walk gives for the dump as it is now, or it fails and says so, however stale or damaged the index is. The exceptions are a change that moves neither the dump's size nor its times, and an index that's forged on purpose. Rule 4 holds even then.
11. Even if `index` fails or is killed, INDEX is either as it was or the whole new index, and my dump is never changed.
12. With `--first N`, I get for each type just the first N lines that the same lookup prints for it without `--first`, or all of them if there are fewer.
13. The program keeps its limit of reading only what its command line names. So `lookup 7/a.dump 7` may be refused if a.dump is a link that leads out of the folder `7`.

## Other rules
- The whole file is the section, unless `--offset` and `--length` say where it is. The program doesn't guess at the team's format for the rest of a dump.
- A note's type and length are 32 bits each, little-endian, with the type first. The length counts the payload without its padding.
- A section that ends inside a header is truncated, at that header's offset.
- A last note that lacks only its padding is whole.
- Padding may hold any bytes.
- Type 0 and an empty payload are ordinary, so a run of zeros is a run of notes and doesn't end the section.
- A section that `--offset` and `--length` put partly outside the dump is refused, and isn't shortened to fit.
- A dump may come through a pipe, but then all of it is the section, and it can't have a saved index.
- A `lookup` with neither `--walk` nor `--index` reads a section of over 4 MiB while it prints. If a read fails, or the dump is written to or shrinks meanwhile, it exits with 2, and what it has printed can't be relied on.
- A dump that's only added to during such a `lookup` is read up to the size that it had at first. To tell that from one that was overwritten by a larger one, the lookup is done again without printing, and exits with 2 unless it finds the same. The same check is made of a dump that was touched but has its old size and time of modification, as after a rename or `cp -p`.
- So a larger dump that's written over it is accepted too, if it matches all that had been found so far. The answer is then the right one for the new dump, up to the old one's size. It leaves out the later notes, and may report a truncated note that neither dump has. Without `--length`, it first says that the dump grew.
- A `lookup` without `--length` or `--index` that can't get the dump's size at its end, to see whether it grew, exits with 2.
- A section that's held in memory is read again if the dump changed while it was read. It's refused with 2 if it keeps changing, or with `--offset` or `--length`, if two readings differ.
- A dump is taken not to be written through a memory mapping while it's looked up. Such a write can be missed, as can one that's already under way. A dump that shows no sign of a change isn't read again to compare.
- A saved index knows its dump by device and inode, so it's also out of date if the disk is mounted under another device number. A chmod or a new hard link moves the time of change, and so makes it out of date too.
- `index` and `lookup --index` take any such move while they run for a change, even one outside the section. They don't read the dump again to compare.
- With `--index`, a DUMP that's a pipe or a folder is another file, so the index is out of date. It's also out of date if a note's header in the dump isn't the one that was indexed.
- A lookup that meets damage in its index may already have printed some notes. They're the start of the right answer.
- `--index` takes a file of any name, and `--offset 0` beside it is refused like any other offset.
- If INDEX is a symbolic link, the file that it leads to is replaced, and the link stays.
- `index` needs to create files in INDEX's folder, even if INDEX is a link to another.
- `index` can exit with 3 after the whole new index is in place: if its list can't be printed, or if the disk fails as the new name is synced.
- `--first` has no highest N, and takes it in decimal or in hexadecimal after `0x`, like a type.
- A sample is the same for the same size. Its size is rounded down to a multiple of four, and one under eight bytes is empty.
- `bench` times every regular file that's directly in the folder, unless its name ends in `.index`. It names each index, link, folder or device that it skips, and refuses a folder with nothing else.
- The walk that `bench` times visits each note in turn, on one core.
- Each round of the index follows a walk, so on a dump of gigabytes `bench` times it with a cache that's mostly cold.
- `bench` times a truncated dump like any other if it has a whole note. Neither a truncated note nor the lack of a whole one changes its exit code.
- `bench` goes on past a dump that it can't read or on which the lookups disagree, and exits with the highest code that it met.
- `bench` refuses a `--time` under 10ms, which would mostly time the clock.
