# Notes

## Open questions
None.

## Rules that must always hold
1. Parity and padding together never exceed my budget.
2. A chunk with greater download weight never gets weaker protection than one with less.
3. A release is reported as surviving exactly when every one of its chunks can be read or rebuilt.
4. A chunk's weight is the downloads of the releases that contain it, each counted once.
5. Content that releases share is found wherever it sits in them, from the first boundary that they
   have in common to the last, and no byte is left out.
6. A damaged plan is refused, and never gives me a wrong report. So is a damaged index.
7. `restore` gives a release's exact bytes or fails, whatever has happened to the drives.
8. The drives' files add up to exactly the summary's distinct bytes, parity and padding.
9. `repair`, even if it's killed partway, never loses a release that could be restored before it.
10. A chunk comes back if its own bytes are intact, or if no more drives than its strength are
    missing or damaged in its class within 128 KiB of its offsets.
11. `check` reports as surviving just the releases that `restore` can give. When the only harm is
    missing drives, those are the ones that `survivors` reports.
12. `store` replaces nothing, and leaves an index only once the drives are complete. `restore` and
    `check` change nothing, and `repair` doesn't write to a drive that's ok.
13. A release that I protect survives the loss of any one drive, both in `survivors` and in a store.
14. Without `--protect`, every plan and report is what it was before that option, byte for byte. So
    is a plan with it, if the plan without it already protects the named releases.
15. Unless I force it, `repair` changes nothing in a store that has a suspect drive.
16. No run writes to, cuts or removes the files of a store that has taken its own store's place.

## Other rules
- Chunks are 2 to 64 KiB, and about 9 KiB on average. A release's last chunk may be smaller.
- Only whole chunks are shared, so a short stretch that releases have in common is stored for each.
- A chunk's protection is its class's strength: how many drives can fail without losing it. A
  lighter chunk can still outlast a heavier one by being on a drive that didn't fail.
- A failed drive counts against every class's strength, even one that has only padding on it.
- There are 1 to 256 drives, the most that a Reed-Solomon code over bytes can span. They're taken
  to be large enough.
- The budget is spent to lower the risk, which is the sum of each chunk's weight times its chance of
  being lost. Each further drive being down at once is taken to be ten times rarer. So the heaviest
  chunks may get several drives of parity while the lightest get none.
- The classes are chosen by a quick search, so a slightly larger budget can give a worse plan.
- In sharing out the budget, a chunk with no downloads counts as having one.
- Chunks of equal weight may be in different classes. The one that was seen first gets the stronger.
  That holds with `--protect` too, so the tied chunks that come earlier are protected as well, and
  the budget that `plan` asks for covers them. To avoid that, list the named release before the
  others with the same downloads in the CSV file.
- Rule 2 holds with `--protect` too, so protecting a release protects every chunk that's heavier
  than its lightest. That can take strength from the heaviest chunks.
- With up to 20 distinct chunks, every choice of classes is only tried if the quick search finds none
  that protects the named releases. `plan` then saves the one that fits with the least risk.
- `--protect` takes a name exactly as the CSV file spells it. The first that isn't listed is refused
  before any release is read.
- Each chunk lies whole on one drive, so every protected class has some padding. A class with fewer
  chunks than drives pads the empty drives too. A budget buys nothing only if no single class of the
  heaviest chunks fits in it.
- A class's chunks are dealt to the drives in the order that they were first seen. Listing a
  package's versions together in the CSV file keeps them on few drives.
- `M` and `MB` are powers of 1,000, and `MiB` of 1,024. A percentage is rounded down.
- A release's name may have folders in it, but can't lead out of the folder of samples. It can be
  listed only once, and files that aren't listed are ignored. An empty release always survives.
- The downloads of all the releases have to add up to less than 2^63.
- `plan` fails if a release changes while it's being read, or if `--out` is one of its inputs. It
  replaces an earlier plan whole or not at all. A large release is read in parts, and mustn't change
  from when `plan` starts until its last part has been read.
- The CSV file and `--out` may be links to anywhere, even from inside FOLDER. The one exception is a
  link inside a folder that has the name of a drive's file, from `FOLDER/0/data/` to
  `FOLDER/255/data/`. A release may not be a link out of FOLDER.
- The summary goes to standard error whenever `--out` and standard output are the same file. A named
  pipe or `>(command)` is refused as `--out`.
- A plan that's overwritten while it's being read gives the old plan's report or the new one's, or
  is refused.
- The same sample gives the same plan, byte for byte, on any processor and any number of cores.
- Plans are saved in the second file format, which earlier builds refuse. Those in the first format
  still open, though `survivors` is slower on them.
- A drive that's named twice to `survivors` counts as one failure.
- A plan doesn't give the order of a release's chunks, or how often each comes. `store` takes those
  from the file, and refuses a release that has a chunk too many or too few.
- A failed `store` removes its files, even if all that failed was printing its two lines, but leaves
  the folders. A killed one leaves the drives' files, which have to be removed before another try.
  It may also leave a file `.index.draft.*`, which no later run minds or removes.
  A closed pipe ends it with 141 once the store is complete, and that store stays.
- `store` fails with 2 if its files are moved or replaced before it ends. It leaves any that were moved.
- Damage is found a chunk at a time, and in parity and padding 8 KiB at a time. Each of those is
  used, and put back, whole or not at all.
- A drive whose `data` isn't a regular file is `missing`. Running out of file handles says nothing
  about a drive, so it exits with 2. So does an index that's missing.
- `restore` reads a release twice, so as to know that it's whole before writing any. If it
  breaks in between, the output stops short and the exit code is 4.
- No link out of STORE is followed. A drive whose folder is one is refused by `store`, and is
  `missing` to the others.
- `restore` and `check` don't use the padding of a drive that's gone. `repair` does, and can
  therefore bring back a release that `check` called broken.
- If a disk isn't mounted, `repair` makes a new file in the empty folder.
- In judging whether a drive is suspect, a chunk or block with a read error counts as unreadable as a
  whole. The part of one that's left where a file was cut short counts as read, and not intact.
- `repair` leaves a lost chunk's bytes as they are, so a drive can still be suspect after `--force`.
- `repair` gives up, with no report and exit code 2, if it finds that the index has been moved,
  replaced or modified, or that a drive to mend has another file than the one that it checked.
  `--force` doesn't skip that. What it has put back by then stays.
- `repair` gives each drive's file its right length, even if some of its chunks are lost.
- If `repair` can't write to a drive, it says why on standard error, and goes on with the others.
  That drive isn't `repaired`. Nor will it write to a file that's also another drive or the index.
