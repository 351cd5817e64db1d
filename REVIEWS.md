# Reviews

## 2027-01-07, of 5015aaa
One minor bug. No lookup gave a wrong answer, outside the gaps that README.md and NOTES.md name.

### Bug: a killed `index` leaves its hidden file for good, if another `index` was running
In bash, with the built program as `notes` and an empty folder `d`. The STOP only makes sure that the two overlap. It also happened without one, when one of four runs at once was killed at a random time.

    notes sample 2G > d/a.dump
    notes index d/a.dump d/a.index >/dev/null & first=$!
    until [ -s d/.a.index.*.saving~ ]; do :; done; kill -STOP $first
    notes index d/a.dump d/a.index >/dev/null & second=$!
    until [ -s d/.a.index.*-2.saving~ ]; do :; done; kill -KILL $second
    kill -CONT $first; wait
    notes index d/a.dump d/a.index >/dev/null; ls -A d

- **The right answer** is just `a.dump` and `a.index`. README.md says of the file that a kill leaves: "The next `index` to that INDEX removes it".
- **The program** leaves `.a.index.25f530065b35c7ca-2.saving~` (the digits vary), through that `index` and three more, which each exit with 0. `bench d` goes on listing it as a dump with `0 notes, then a truncated one at offset 0`. It holds as much of the index as had been written. The index and the dump are unharmed, and the file of a run that was killed while alone is removed.

### For the owner to decide
README.md or NOTES.md names each of these, and I saw each one happen.
1. **An INDEX that's a link destroys the file that it leads to, whatever that is.** After `ln -s other.dump v.index`, `notes index a.dump v.index` replaced the 16 MiB other.dump with a 226-byte index, and exited with 0. Should it refuse a link to a file that isn't an index?
2. **A write through a memory mapping gives a wrong answer, with exit code 0 and no warning.** The writer had already written to those pages once. When it changed a note's type to 999 after `index`, `lookup --index` found no note of that type, and `--walk` found it. When it rewrote every payload during a plain `lookup`, that printed 16,645 old payloads and 15,355 new ones. Does any of the team's tools write dumps in that way?
3. **A larger dump that's written over one during a lookup can give a truncated note that neither has.** Two whole dumps of 115 MiB differed only in their last note, of 400 and 800 bytes. The lookup called that note truncated and exited with 1, though it first said that the dump grew.
4. **Until the next `index`, `bench` takes a killed one's hidden file for a truncated dump.** Should it skip names that end in `.saving~`?

### What I tried
- **Answers:** 60,000 runs on 4,600 generated dumps of up to about 40 MiB, against a separate model in Python. They covered `index`, each kind of lookup, pipes, `--offset`, `--length`, one core and four, and `--first` at and around each type's count. The dumps had other dumps as payloads, payloads that look like headers, runs of zeros, types with the same low byte, and notes and cuts at the edges of regions. All agreed.
- **Size and time:** the 4 GiB sample, a payload of 2^32 - 1 bytes, 49,901 types in one lookup, and 1 GiB dumps made to mislead the guess at a region's first note. No lookup or `index` took over 4 s. On 2 GiB, an N that's never reached took as long as no `--first`.
- **Changes during a lookup,** with and without `--first`, `--walk` and `--index`: adding to the dump, overwriting, cutting, replacing and removing it, putting its time back, and cutting or rebuilding the index. Each gave the old dump's answer or exited with 2.
- **Saved indexes:** 600 flipped bits, 60 rounds of four `index` runs at once with one killed, and 500 writes straight after `index`. None gave a wrong answer.
- **Files and arguments:** links, named pipes, folders, names that are long or aren't UTF-8, a closed or full output, the output added to the dump itself, and the link in folder `7` with its way around. With only 12 file descriptors allowed, a large lookup stops with 102, and 16 are enough.
- **`bench`:** empty, cut, one-note and all-zero dumps, the same dump twice, and 4 GiB with `--time 10ms`.
