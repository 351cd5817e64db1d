# Reviews

## 2027-01-07, of 5015aaa
One minor bug. No lookup gave a wrong answer, outside the gaps that README.md and NOTES.md name.

### Bug: a killed `index` leaves its hidden file for good, if another `index` was running
In bash, with the built program as `notes` and an empty folder `d`. The STOP only makes sure that the two overlap. It also happened without one, when one of four runs at once was killed at a random time.

    notes sample 2G > d/a.dump
    notes index d/a.dump d/a.index >/dev/null & first=$!
    until [ -s d/.a.index.*.saving~ ]; do :; done; kill -STOP $first
    notes index d/a.dump d/a.index >/dev/null & second=$!
    until [ -s d/.a.index.*-2.saving~ ]; do :; done; kill -KILL $second
    kill -CONT $first; wait
    notes index d/a.dump d/a.index >/dev/null; ls -A d

- **The right answer** is just `a.dump` and `a.index`. README.md says of the file that a kill leaves: "The next `index` to that INDEX removes it".
- **The program** leaves `.a.index.25f530065b35c7ca-2.saving~` (the digits vary), through that `index` and three more, which each exit with 0. `bench d` goes on listing it as a dump with `0 notes, then a truncated one at offset 0`. It holds as much of the index as had been written. The index and the dump are unharmed, and the file of a run that was killed while alone is removed.

### For the owner to decide
README.md or NOTES.md names each of these, and I saw each one happen.
1. **An INDEX that's a link destroys the file that it leads to, whatever that is.** After `ln -s other.dump v.index`, `notes index a.dump v.index` replaced the 16 MiB other.dump with a 226-byte index, and exited with 0. Should it refuse a link to a file that isn't an index?
2. **A write through a memory mapping gives a wrong answer, with exit code 0 and no warning.** The writer had already written to those pages once. When it changed a note's type to 999 after `index`, `lookup --index` found no note of that type, and `--walk` found it. When it rewrote every payload during a plain `lookup`, that printed 16,645 old payloads and 15,355 new ones. Does any of the team's tools write dumps in that way?
3. **A larger dump that's written over one during a lookup can give a truncated note that neither has.** Two whole dumps of 115 MiB differed only in their last note, of 400 and 800 bytes. The lookup called that note truncated and exited with 1, though it first said that the dump grew.
4. **Until the next `index`, `bench` takes a killed one's hidden file for a truncated dump.** Should it skip names that end in `.saving~`?

### What I tried
- **Answers:** 60,000 runs on 4,600 generated dumps of up to about 40 MiB, against a separate model in Python. They covered `index`, each kind of lookup, pipes, `--offset`, `--length`, one core and four, and `--first` at and around each type's count. The dumps had other dumps as payloads, payloads that look like headers, runs of zeros, types with the same low byte, and notes and cuts at the edges of regions. All agreed.
- **Size and time:** the 4 GiB sample, a payload of 2^32 - 1 bytes, 49,901 types in one lookup, and 1 GiB dumps made to mislead the guess at a region's first note. No lookup or `index` took over 4 s. On 2 GiB, an N that's never reached took as long as no `--first`.
- **Changes during a lookup,** with and without `--first`, `--walk` and `--index`: adding to the dump, overwriting, cutting, replacing and removing it, putting its time back, and cutting or rebuilding the index. Each gave the old dump's answer or exited with 2.
- **Saved indexes:** 600 flipped bits, 60 rounds of four `index` runs at once with one killed, and 500 writes straight after `index`. None gave a wrong answer.
- **Files and arguments:** links, named pipes, folders, names that are long or aren't UTF-8, a closed or full output, the output added to the dump itself, and the link in folder `7` with its way around. With only 12 file descriptors allowed, a large lookup stops with 102, and 16 are enough.
- **`bench`:** empty, cut, one-note and all-zero dumps, the same dump twice, and 4 GiB with `--time 10ms`.

## 2027-01-07, of f9d8d12
A second review of the same code, which looked where the first didn't. Three bugs, of which only the first is likely to meet a user. The bug and the four questions above are still open. The steps are in bash, with the built program as `notes`, each in an empty folder.

### Bug 1: a dump that's only added to is sometimes refused as changed
The writer adds one whole note every 20 ms, and changes nothing else.

    notes sample 64M > a.dump
    timeout 30 python3 -c 'import time
    f = open("a.dump", "ab", buffering=0)
    while True: f.write(b"c\0\0\0\4\0\0\0abcd"); time.sleep(0.02)' &
    for i in $(seq 3000); do notes lookup a.dump 64 >/dev/null 2>>log; echo $?; done | sort | uniq -c
    wait; grep -v grew log | uniq -c

- **The right answer** is exit code 0 every time, with or without the line that says the dump grew. NOTES.md says: "A dump that's only added to during such a `lookup` is read up to the size that it had at first", and that it only exits with 2 if a second lookup finds something else.
- **The program** exited with 2 in 2, 5 and 3 of the 3,000 lookups, in three tries on four cores, saying `notes: "a.dump": it has changed since it was read`. So the user has to throw the answer away, though the first 64 MiB never changed. It happens about as often with `--first 1`, with `--length 64M`, and with a note every 0.5 ms or 5 ms. It didn't in 536 lookups with `--walk`, or in 3,000 with no writer.

### Bug 2: a saved index loses the notes of a file whose size is given as 0
Files in /proc are like that, but a dump on a disk isn't. This one holds a single note of type 7:

    (exec -a $'\7' yes '' '' $'\3' '' '' abc) > >(sleep 3) & f=/proc/$!/cmdline; sleep 1
    notes lookup $f 7 --walk
    notes index $f p.index
    notes lookup $f 7 --index p.index

- **The right answer** is the walk's, `type=7 offset=0 length=3 payload=616263`, or else a refusal, as for a pipe. That's rule 10, and the file didn't change.
- **The program** lists no type in `index` and prints nothing from the index, both with exit code 0 and no warning. A truncated note is lost too: on /proc/version, `--walk` exits with 1 and `--index` with 0.

### Bug 3: a link that stays in its folder is refused, if the type names a link to that folder

    notes sample 4K > a.dump; ln -s a.dump latest.dump; ln -s . 7
    notes lookup latest.dump 7

- **The right answer** is a.dump's one note of type 7. The command line names latest.dump, and README.md and rule 13 only allow for refusing a link that leads out of the folder `7`.
- **The program** exits with 2, saying `Limits: denied a read of "latest.dump"` and `access is denied`. The same happens if the type names a link to `/`. Writing `0x7` gets around it.

### For the owner to decide
- **Rule 13's refusal covers more than README.md's example.** In a real folder `7`, a link that leads out of it is also refused when it's the INDEX (`lookup a.dump 7 --index 7/o.index`), a folder on the way (`7/sub/a.dump`), or the target of another link. The message tells the user to edit package.stet, and doesn't give the way around it. Should it?

### What I tried
Nothing else went wrong.
- **Saved indexes of up to 3 million notes,** against a separate model in Python: counts at and beside 2^18 and 2^20, where the work is cut up, and types up to 2^32 - 1 that were random, falling, all the same or all different. Also the index's size for each sample from 2 to 8 KiB.
- **Streams:** a reader or a writer that stalls for 400 s, a named pipe whose writer comes late or has gone, 4 GiB through a pipe, non-blocking pipes, output to a socket or a terminal, closed standard streams, and stopping and continuing a lookup as it prints. A stalled reader doesn't make memory grow.
- **Files:** `..` after a link, names with shell or control characters, a removed working folder, times from far before 1970 to 2^63 s, and a limit on file size. An INDEX that's a pipe, a folder, a loop, a dangling link or a link to another disk. `index` ended by each of four signals, also through a link, and links planted at its hidden file's name.
- **Size and time:** a section 1 TiB into a dump, a sparse 64 GiB one, and all 64 types of the 4 GiB sample (23 s). Asking for 65,536 types there takes 11 s with `--index` and 2 s without. `--first` was no slower, beyond noise, with notes of about 1 MiB or types with the same low byte, from the page cache or from the disk.
- **`bench`:** its walk beside one in C, its throughputs and speedups beside its times, 2 million types with the same low bits, a folder that changes as it's listed, and odd values of `--time`.
