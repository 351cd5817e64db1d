# notes

Looks up notes by type in the notes section of a crash dump, from an index that it builds once. It also times that index against a walk over every note.

    stet build -o tmp/notes

    mkdir -p tmp/dumps
    for size in 4K 1M 64M; do tmp/notes sample $size > tmp/dumps/$size.dump; done
    tmp/notes lookup tmp/dumps/4K.dump 27 0x0d
    tmp/notes bench tmp/dumps

## The format
A section is a run of notes. Each has a 32-bit type, a 32-bit length, both little-endian, and a payload that's padded to four bytes. The whole dump is taken as the section, unless `--offset` and `--length` say where it is. Every offset that's printed counts from the start of the section. NOTES.md lists what was assumed here.

## Commands
**`notes lookup DUMP TYPES...`** prints the notes of each type in the section's order, with their payloads in hex, as in `type=1 offset=0 length=3 payload=616263`. It stops at the first note that runs past the end of the section, and gives that note's offset on standard error. With `--walk`, it walks the section for each type and builds no index.

**`notes sample SIZE`** writes a made-up dump to standard output. `64M` is 64 MiB.

**`notes bench FOLDER`** times both lookups on each dump, from the smallest to the largest:

    64M.dump: 64.0 MiB, 488,213 notes
      types    1, 33, 64, 0
      build     6.88 ms once, for the index
      walk      3.38 ms per lookup  18.5 GiB/s  spread 7.8%
      index     11.7 us per lookup  5.24 TiB/s  spread 7.3%
      speedup  278x: the index is faster

- The types are the dump's commonest, a middling one, its rarest and an absent one, unless you choose with `--type`. A lookup's time is the mean over those types, in the median round. It covers listing the notes, but not reading the file or the payloads.
- The section is in memory, and the walk, the build and the index are each timed on one core. The walk visits every note in turn, and prefetches the memory ahead of it.
- The throughput is the section's size divided by that time. The index skips nearly all of the section, so it can be far above the speed of memory.
- The spread is the interquartile range of the rounds. The speedup compares the two round by round, and leaves out the build, which is timed just once and costs one or two walks on a large sample.
- If the difference is under 5%, the rounds don't agree on it, or the walk is too quick for the clock, it says that `the difference can't be told from noise` and gives no speedup. `--time 2s` times each lookup for longer. If only the index is too quick for the clock, the speedup is given as `at least` some figure.

| Exit code | Meaning |
|-|-|
| 1 | `lookup` met a truncated note, after printing the notes before it |
| 2 | A bad argument, or a dump that can't be read or that changed during a lookup |
| 3 | Output was lost |
| 4 | `bench` found that the two lookups disagreed on a dump, and gave no timing for it |

## Time and memory
`lookup` leaves a section of over 4 MiB in its file. All cores index it in one pass, for just the types that you asked for, at about 4 bytes a note. The first type's notes are printed during that pass, and the others' payloads are then read back, so put the commonest type first. The index isn't saved between runs.

`bench`, `--walk`, a smaller section and a dump that comes through a pipe hold the section in memory, one dump at a time. The index there has every type. It adds about 4 bytes for each note and 80 for each different type, so a section in which every note has its own type can need 11 times its size. `--walk` needs no index.

`slow/load.sh PROGRAM FOLDER` times both commands on samples. On four cores, with the dumps in the page cache:

| | Time | Memory |
|-|-|-|
| `lookup` of five types in 4 GiB, with 31 million notes, printing 1 GB to a pipe | 0.6 s | 20 MiB |
| `bench` of five dumps from 4 KiB to 4 GiB | 14 to 17 s | 4.2 GiB |

## What's proved
For any section that's held in memory and any type, as long as memory doesn't run out:
- The index returns the same notes as the walk, in the same order, and the same truncated note.
- Those are exactly the notes of that type that come before the first truncated note, and the offset that's returned is that note's.
- No returned payload extends beyond the section, or overlaps another.
- Walking a section and building its index always finish, and never crash.

Agreement is also checked on every run of `bench`, for each type that it times. It's proved that no lookup is timed unless that check has passed, and that types on which the two agree aren't refused.

## What's only tested
**An indexed `lookup` in a file whose section is over 4 MiB has code of its own, which is only tested.** Its output and its truncated note are compared with the walk's, on generated sections that are cut into tiny regions, on payloads that look like notes, and through the built program on one core and on four. That it reads nothing beyond the section is checked on every read.

Reading the arguments, cutting the section out of the dump, printing, making samples, choosing the types to time, the figures and the verdict on noise are only tested too. The tests also compare both lookups with generated sections whose notes are known, and run the built program on a dump of over 4 GiB.
