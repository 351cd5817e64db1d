# notes

Looks up notes by type in the notes section of a crash dump, from an index that it builds once, and can save for later lookups. It also times that index against a walk over every note.

    stet build -o tmp/notes

    mkdir -p tmp/dumps
    for size in 4K 1M 64M; do tmp/notes sample $size > tmp/dumps/$size.dump; done
    tmp/notes lookup tmp/dumps/4K.dump 27 0x0d
    tmp/notes lookup tmp/dumps/64M.dump 1 2 33 --first 2
    tmp/notes index tmp/dumps/64M.dump tmp/dumps/64M.index
    tmp/notes lookup tmp/dumps/64M.dump 64 --index tmp/dumps/64M.index
    tmp/notes bench tmp/dumps

## The format
A section is a run of notes. Each has a 32-bit type, a 32-bit length, both little-endian, and a payload that's padded to four bytes. The whole dump is taken as the section, unless `--offset` and `--length` say where it is. Every offset that's printed counts from the start of the section. NOTES.md has the finer points.

## Commands
**`notes lookup DUMP TYPES...`** prints the notes of each type in the section's order, with their payloads in hex, as in `type=1 offset=0 length=3 payload=616263`. It stops at the first note that runs past the end of the section, and gives that note's offset on standard error. With `--walk`, it walks the section for each type and builds no index.

**`--first N`** prints only the first N notes of each type, or all of them if there are fewer. N is a whole number of at least 1, and counts for each type by itself. It goes with every other option of `lookup`, and with a pipe. A truncated note is still reported, with exit code 1, even if it comes after all the notes that were printed. So without `--index`, the lookup still reads on to the end of the section.

If there's no `--length` or `--index`, and the dump has grown past what was read by the time that the lookup ends, it says so on standard error, before any line about a truncated note:

    notes: the dump grew during the lookup, and only its first 19248000 bytes were read

The count is from the start of the dump, whatever `--offset` says, and the exit code is still 0 or 1. Later notes are missing, and a truncated note may just be one that crosses the old end, so look it up again. A pipe never gets this line, nor does a dump that was only renamed.

The program may only read what its command line names. As a result, `notes lookup 7/a.dump 7` is refused with exit code 2 if a.dump is a symbolic link that leads out of the folder `7`. That only happens if the first type, as it's written, is also the name of a folder in the working one that holds the link. To get around it, write the type another way, as in `notes lookup 7/a.dump 0x7`.

**`notes index DUMP INDEX`** saves an index of every type in INDEX, whose name has to end in `.index`. It takes `--offset` and `--length`. It then lists the types that have whole notes in rising order, with the total of their payloads, as in `type=7 notes=2 bytes=8`. With a truncated note, it saves and lists the notes before it, and reports it as `lookup` does.

It refuses a pipe, a dump that changes or grows meanwhile, and an INDEX that's the dump itself by any name or link. Even if it fails or is killed, INDEX is as it was or is the whole new index. A kill can leave a hidden file beside it, whose name ends in `.saving~`. The next `index` to that INDEX removes it, and until then `bench` takes it for a dump.

**`notes lookup DUMP TYPES... --index INDEX`** prints what `--walk` would for the section that was indexed, so it takes no `--offset`, `--length` or `--walk`. It never writes or rebuilds the index. It exits with 2, and what it has printed can't be relied on, after either of these lines:

- `notes: the index is out of date`, if DUMP is another file, even a copy, or if its size, time of modification or time of change has moved. A rename or a chmod usually moves the last. That's checked before anything is printed, and again at the end.
- `notes: the index can't be used`, with the reason, if INDEX is missing, isn't an index, or is cut short or damaged. Damage in a part that this lookup doesn't need may go unnoticed.

Two things can be missed, and may then give a wrong answer with exit code 0 or 1. Even so, no payload extends beyond the section.
- **A change to the dump that moves neither its size nor its times.** That may be a write through a memory mapping, one that was already under way when `index` began, or one within the same tick of the disk's clock as the write before it.
- **An index that's forged on purpose.** Its checksums only guard against accidents.

**`notes sample SIZE`** writes a made-up dump to standard output. `64M` is 64 MiB.

**`notes bench FOLDER`** times both lookups on each dump, from the smallest to the largest, and skips files whose names end in `.index`:

    64M.dump: 64.0 MiB, 488,213 notes
      types    1, 33, 64, 0
      build     6.88 ms once, for the index
      walk      3.38 ms per lookup  18.5 GiB/s  spread 7.8%
      index     11.7 us per lookup  5.24 TiB/s  spread 7.3%
      speedup  278x: the index is faster

- The types are the dump's commonest, a middling one, its rarest and an absent one, unless you choose with `--type`. A lookup's time is the mean over those types, in the median round. It covers listing the notes, but not reading the file or the payloads.
- The section is in memory, and the walk, the build and the index are each timed on one core. The walk visits every note in turn, and prefetches the memory ahead of it.
- The throughput is the bytes before the first truncated note, or the whole section if there's none, divided by that time. The heading always gives the whole section's size. The index skips nearly all of those bytes, so it can be far above the speed of memory.
- The two take turns, in up to 100 rounds, and only the rounds that both ran count. On a dump of gigabytes that's as few as six, and in each the index starts with its cache emptied by the walk. A longer `--time` gives it longer to recover, which can double the speedup.
- The spread is the interquartile range of the rounds. The speedup compares the two round by round, and leaves out the build, which is timed just once and costs one or two walks on a large sample.
- If the difference is under 5%, the rounds don't agree on it, or the walk is too quick for the clock, it says that `the difference can't be told from noise` and gives no speedup. `--time 2s` times each lookup for longer. If only the index is too quick for the clock, the speedup is given as `at least` some figure.
- A section with no whole note, even an empty one, gets its heading and then just `not timed: there is no whole note`. The two lookups are still compared there.

| Exit code | Meaning |
|-|-|
| 1 | `lookup` or `index` met a truncated note, after printing the notes before it |
| 2 | A bad argument, a dump that can't be read or that changed meanwhile, or an index that's out of date or can't be used |
| 3 | Output was lost, or the index can't be written |
| 4 | `bench` found that the two lookups disagreed on a dump, and gave no timing for it |
| 102 | Memory ran out |

## Time and memory
Without `--index`, `lookup` leaves a section of over 4 MiB in its file. All cores index it in one pass, for just the types that you asked for, at about 4 bytes a note. The first type's notes are printed during that pass, and the others' payloads are then read back, so put the commonest type first. That index isn't saved. If the dump grows meanwhile, or is renamed or otherwise touched, the lookup is done a second time without printing, to see that the answer still stands.

With `--first`, that pass goes in stages, and stops collecting a type that has its N. Once they all have, their lines are printed, and the rest of the section is only searched for a truncated note. `--walk` stops each type's walk at its Nth note, and then walks the rest once. But it reads the whole section before it prints, as does a lookup from a pipe.

`bench`, `--walk`, a smaller section and a dump that comes through a pipe hold the section in memory, one dump at a time. The index there has every type. It adds about 4 bytes for each note and 80 for each different type, so a section in which every note has its own type can need 11 times its size. `--walk` needs no index. Each note that a lookup finds there takes another 16 bytes, or 32 in `bench`, so a dump full of zeros can need nearly 5 times its size.

`slow/load.sh PROGRAM FOLDER` times the commands on samples. On four cores, with the dumps in the page cache:

| | Time | Memory |
|-|-|-|
| `lookup` of five types in 4 GiB, with 31 million notes, printing 1 GB to a pipe | 0.6 s | 20 MiB |
| `lookup` of types 1, 2 and 33 there, with `--first 2` | 0.2 s, with the lines printed in 3 ms | 5 MiB |
| `bench` of five dumps from 4 KiB to 4 GiB | 14 to 17 s | 4.2 GiB |

### With a saved index
A saved index is a list of the notes, sorted by type, in pages of 4 KiB that each have a checksum. A lookup finds a type's first page by a binary search, and then reads just its notes from the dump, on all cores. On the 4 GiB sample, with the output going to a pipe:

| | From the page cache | With `--index` | From the disk | With `--index` |
|-|-|-|-|-|
| An absent type | 0.19 s | 2 ms | 1.6 s | under 10 ms |
| The rarest, with 7,744 notes | 0.20 s | 5 ms | 1.6 s | 0.1 s |
| The commonest, with 2.3 million | 0.33 s | 0.36 s | 1.5 s | 1.6 s |

With `--index` and `--first 1`, the commonest type takes 3 ms from the page cache, since the index knows where the truncated note is.

Saving that index takes 3.4 s from the page cache and 4.2 s from the disk, on one core. It's 137 MiB, or a thirtieth of the dump. A sample of 2 KiB or more has an index of under a tenth of its size, and a smaller one's can be more, as the header takes about 90 bytes. From the disk, a type that's in most parts of the dump gains little, since the system reads ahead.

Neither command holds the section, or all its notes, in memory. `index` sorts a million notes at a time into a nameless file in INDEX's folder, and so needs room there for about twice the index. It took under 40 MiB on the sample, on 4 GiB of zeros (537 million notes, 16 s) and on 1 GiB in which every note has its own type (26 s). A lookup took under 30 MiB.

## What's proved
**Every `lookup` without `--index`,** by the walk, by the index in memory or by the index in a large file, for any section and any types. If it exits with 0 or 1:
- It has printed exactly the notes of each type that come before the first truncated note, in order, each with its own payload. With `--first N`, it has printed exactly the first N of those for each type, or all if there are fewer. So the index prints what the walk does.
- It exits with 1 just if there's a truncated note, and the offset that it reports is that note's, with or without `--first`.
- No payload extends beyond the section, or overlaps another. A section that's left in its file is never read beyond its ends.
- If its last check finds that the dump grew, it says so, before it reports a truncated note. It never says so otherwise. That the check notices growth, and counts the bytes rightly, is only tested.

**A saved index** is proved in parts. That a lookup from it gives just the walk's answer, with or without `--first`, is only tested, as below. The program tells that a dump has changed by its stamp: its device, inode, size and two times. The checks of that stamp below are proved to be made, but that they notice a change is only tested.
- `index` reads just the walk's notes of every type from the section, in order, and finds the same truncated note. Saving and reporting what it found are only tested.
- It only saves to an INDEX whose name ends in `.index`. But if that's a symbolic link, the file that it leads to is replaced whatever its name, even if it's another dump.
- It only lists the types, or exits with 0 or 1, if the index was saved and the dump's stamp was unchanged after the section had been read.
- No other command writes to a file.
- A lookup only prints if the dump's stamp is the one in the index, and only exits with 0 or 1 if it's still so after the last note. It exits with 1 just if the index records a truncated note, and reports that offset.
- A page of the index is only decoded if its checksum matches.
- Whatever the index holds, no payload extends beyond the section that it names.

**In memory,** walking a section and building its index always finish and never crash, unless memory runs out. The index that `bench` times returns what the walk does.

**`bench`** checks on every run that the two agree, for each type that it times. It's proved that:
- No lookup is timed unless that check has passed, and types on which the two agree aren't refused.
- If they agree, they're timed just if the section has a whole note. Otherwise the summary says so below its heading, and has no time, throughput or speedup.
- After one warm-up round, both lookups are timed on all the types that the summary lists.
- The summary has as many rounds of one lookup as of the other.
- Each throughput is worked out from just the bytes before the first truncated note, or from the whole section if there's none. Dividing them by the time is only tested.
- If the timing library can't tell the two times apart, the summary says so and gives no speedup. Nor is one claimed for a difference of 5% or less, or if the walk is too quick for the clock.
- If the index is too quick for the clock, it isn't judged to have an exact speedup. Printing the judgment as `faster`, `slower` or `at least` some figure is only tested.

### Where the proofs stop
- They start from the section's bytes. Finding the section in the dump, and reading it into memory from a file or a pipe, are only tested. The proofs say nothing of a dump that's overwritten while it's read.
- They say what a command has done if it finishes. That `lookup`, `index` and `bench` do finish, and don't crash or refuse a good dump, is only tested, for small dumps as well as large ones.
- The prover can't follow what several cores print. So it's proved that a lookup has just one writer, which the cores hand on in turn, that this prints just what it's given, and that it's given the right lines.
- They take it from Stet's libraries that the cores' results are added up in order, that the warm-up round isn't counted, and that a lookup that runs out of time has the first rounds. All three are tested.

## What's only tested
- **That a saved index gives the walk's answer.** Sorting the notes, writing them, searching for them and the totals that `index` lists are compared with the walk, or with known notes, on generated sections with tiny pages and in the built program. Indexes are cut short at every byte, have each bit flipped, and are mixed with another dump's. The dump is changed before each file operation of both commands.
- **That `--first` saves work.** The tests check that a walk stops at the Nth note, that a large dump's lines come before the rest of it is read, and that little of a saved index is read. Its times were only measured.
- **That INDEX is the old index or the whole new one, and that the dump is never replaced.** The tests try a kill, a power cut and a failing disk at each file operation, and make INDEX a link to the dump before each. They also run `index` during a lookup, and during another `index`.
- **Noticing that a dump has changed,** without a saved index. That goes by its size and its times of modification and of change, and then by reading it again. The tests overwrite dumps and add to them in the middle of a lookup, and check that one is refused if it keeps changing while it's read whole into memory. A change that moves none of the three is missed, as when a program writes through a memory mapping that it was already using. A write that's already under way when the reading starts can be missed too, since it may have moved the times before then. In either case the answer may mix two versions of the dump, with exit code 0 or 1 and no warning.
- **Noticing that a dump has grown.** The tests add to a dump, overwrite it with a larger one, and rename and replace it, before each file operation of a lookup and while its output is held up.
- **That enough rounds agree before a speedup is claimed.** The verdict is compared with an exact sign test on generated rounds. On pure noise, it has to claim a difference less than one time in 25.
- **That `bench` goes on past a dump on which the lookups disagree, and exits with 4.** The tests give it a faulty index.
- Reading the arguments, cutting the section out of the dump, the wording of messages, handing the exit code on from `main`, making samples, choosing the types to time, and the figures, including which lookup each time belongs to.

The tests also compare the lookups with generated sections whose notes are known, and run the built program on one core and on four, and on a dump of over 4 GiB.
