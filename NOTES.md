# Notes

## Open questions
None.

## Rules that must always hold
1. Parity and padding together never exceed my budget, and the drives' files add up to exactly the
   summary's distinct bytes, parity and padding.
2. A chunk's weight is the downloads of the releases that contain it, each counted once.
3. A chunk with greater weight never gets weaker protection than one with less, even with
   `--protect`.
4. A release that I protect survives the loss of any one drive, both in `survivors` and in a store.
   If the plan without `--protect` already protects the named releases, that plan is saved, byte for
   byte.
5. Content that releases share is found wherever it sits in them, from the first boundary that they
   have in common to the last, and no byte is left out.
6. A release is reported as surviving exactly when every one of its chunks can be read or rebuilt.
   So `check` reports just the releases that `restore` can give, and when the only harm is missing
   drives, those are the ones that `survivors` reports.
7. A damaged plan or index is refused, and never gives me a wrong report. A plan that's overwritten
   while it's being read gives the old plan's report or the new one's, or is refused.
8. `restore` gives a release's exact bytes or fails, whatever has happened to the drives.
9. A chunk comes back if its own bytes are intact, or if no more drives than its strength are
   missing or damaged in its class within 128 KiB of its offsets.
10. `store` replaces nothing, and leaves an index only once the drives are complete. `restore` and
    `check` change nothing.
11. `repair`, even if it's killed partway, never loses a release that could be restored before it.
    It doesn't write to a drive that's ok, and unless I force it, it changes nothing in a store that
    has a suspect drive.
12. No run writes to, cuts or removes the files of a store that has taken its own store's place.

## Other rules

### Releases and chunks
- A release's name may have folders in it, but can't lead out of the folder of samples, even by a
  link. It can be listed only once, and files that aren't listed are ignored. An empty release
  always survives.
- The downloads of all the releases have to add up to less than 2^63.
- Chunks are about 9 KiB on average. Only whole chunks are shared, so a short stretch that releases
  have in common is stored for each.

### Choosing the classes
- There are 1 to 256 drives, the most that a Reed-Solomon code over bytes can span. They're taken
  to be large enough.
- In a budget, `M` and `MB` are powers of 1,000, and `MiB` of 1,024.
- The budget is spent to lower the risk, which is the sum of each chunk's weight times its chance of
  being lost. Each further drive being down at once is taken to be ten times rarer, and a chunk with
  no downloads counts as having one. So the heaviest chunks may get several drives of parity while
  the lightest get none.
- The classes are chosen by a quick search, so a slightly larger budget can give a worse plan. With
  up to 20 distinct chunks, if that search can't protect the named releases, `plan` tries every
  choice of classes, and saves the one that fits with the least risk.
- Chunks rank by weight, and then by which was seen first. A chunk is never weaker than one that
  ranks below it, but a tie may be split between classes. So `--protect`, and the budget that it
  asks for, cover every chunk down to the release's lowest, which can take strength from the top.
- `--protect` takes a name exactly as the CSV file spells it. The first that isn't listed is refused
  before any release is read.
- Each chunk lies whole on one drive, so every protected class has some padding. A class with fewer
  chunks than drives pads the empty drives too. A budget buys nothing only if no single class of the
  heaviest chunks fits in it.
- A class's chunks are dealt to the drives in the order that they were first seen. Listing a
  package's versions together in the CSV file keeps them on few drives.

### Plans
- The same sample gives the same plan, byte for byte, on any processor and any number of cores.
- `plan` fails if a release changes while it's being read, or if `--out` is one of its inputs. A
  large release is read in parts, and mustn't change from when `plan` starts until its last part has
  been read.
- The CSV file and `--out` may be links to anywhere, even from inside FOLDER. The one exception is a
  link inside a folder that has the name of a drive's file, from `FOLDER/0/data/` to
  `FOLDER/255/data/`.
- The summary goes to standard error whenever `--out` and standard output are the same file. A named
  pipe or `>(command)` is refused as `--out`.
- Plans are saved in the second file format. Those in the first format open too, though `survivors`
  is slower on them.
- A failed drive counts against every class's strength, even one that has only padding on it. One
  that's named twice to `survivors` counts once.
- A chunk's protection is its class's strength, so a lighter chunk can still outlast a heavier one
  by being on a drive that didn't fail.

### Stores
- A plan doesn't give the order of a release's chunks, or how often each comes. `store` takes those
  from the file.
- A failed `store` removes its files, even if all that failed was printing its two lines, but leaves
  the folders. It fails with 2 if its files are moved or replaced, and leaves any that were moved. A
  closed pipe ends it with 141 once the store is complete, and that store stays.
- A killed `store` leaves the drives' files, which have to be removed before another try. It may
  also leave a file `.index.draft.*`, which no later run minds or removes.
- No link out of STORE is followed, even to the index. A drive whose folder is one is refused by
  `store`, and is `missing` to the others.
- A drive whose `data` isn't a regular file is `missing`. Running out of file handles says nothing
  about a drive, so it exits with 2. So does an index that's missing.
- Damage is found a chunk at a time, and in parity and padding 8 KiB at a time. Each of those is
  used, and put back, whole or not at all.
- `restore` reads a release twice, so as to know that it's whole before writing any. If it breaks in
  between, the output stops short and the exit code is 4.

### Repairing
- `restore` and `check` don't use the padding of a drive that's gone. `repair` does, and can
  therefore bring back a release that `check` called broken.
- If a disk isn't mounted, `repair` makes a new file in the empty folder.
- `repair` gives each drive's file its right length, but leaves a lost chunk's bytes as they are, so
  a drive can still be suspect after `--force`.
- In judging whether a drive is suspect, a chunk or block with a read error counts as unreadable as
  a whole. The part of one that's left where a file was cut short counts as read, and not intact.
- `repair` gives up, with no report and exit code 2, if it finds that the index has been moved,
  replaced or modified, or that a drive to mend has another file than the one that it checked.
  `--force` doesn't skip that. What it has put back by then stays.
- If `repair` can't write to a drive, it says why on standard error, and goes on with the others.
  That drive isn't `repaired`. Nor will it write to a file that's also another drive or the index.
