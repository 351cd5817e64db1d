# notes

Looks up notes by type in the notes section of a crash dump.
