# Notes

## Open questions
- **Should the command write parity, or only plan it?** The spec speaks of sample releases and of
  reports, so it plans: it says which drive each chunk goes on and how much parity guards it, and
  writes no drive images.
- **Is the unprotected class allowed?** The spec doesn't promise every chunk some parity. If the
  budget is short, the lightest chunks get none, and the report says how many.
- **Does the choice of classes have to be the best one?** It's a quick search, and where padding
  takes much of the budget, it can miss a better plan that has several classes. So a slightly larger
  budget can give a worse plan. On the demo's sample with 48 drives, 10,706,327 bytes leave 1.9
  times the risk that 10,496,399 do. Trying every division would be far slower.
- **Should shorter shared content be found?** Only whole chunks are shared. In trials on random
  bytes at different offsets, two releases shared none of a common 4 KB, about 40% of 32 KB, and 98%
  of 1 MB. What's missed is stored for each release, and weighs only that release's downloads.
  Smaller chunks would find more, but make a larger plan.

## Rules that must always hold
1. Parity and padding together never exceed my budget.
2. A chunk with greater download weight never gets weaker protection than one with less.
3. A release is reported as surviving exactly when every one of its chunks can be read or rebuilt.
4. A chunk's weight is the downloads of the releases that contain it, each counted once.
5. Content that releases share is found wherever it sits in them, from the first boundary that they
   have in common to the last, and no byte is left out.
6. A damaged plan is refused, and never gives me a wrong report.

## Other rules
- Chunks are 2 to 64 KiB, and about 9 KiB on average. A release's last chunk may be smaller.
- A chunk's protection is its class's strength: how many drives can fail without losing it. A
  lighter chunk can still outlast a heavier one by being on a drive that didn't fail.
- A failed drive counts against every class's strength, even one that has only padding on it.
- There are 1 to 256 drives, the most that a Reed-Solomon code over bytes can span. They're taken
  to be large enough.
- The budget is spent to lower the risk, which is the sum of each chunk's weight times its chance of
  being lost. Each further drive being down at once is taken to be ten times rarer. So the heaviest
  chunks may get several drives of parity while the lightest get none.
- In sharing out the budget, a chunk with no downloads counts as having one.
- Chunks of equal weight may be in different classes. The one that was seen first gets the stronger.
- Each chunk lies whole on one drive, so every protected class has some padding. A class with fewer
  chunks than drives pads the empty drives too. A budget buys nothing only if no single class of the
  heaviest chunks fits in it.
- A class's chunks are dealt to the drives in the order that they were first seen. Listing a
  package's versions together in the CSV file keeps them on few drives.
- `M` and `MB` are powers of 1,000, and `MiB` of 1,024. A percentage is rounded down.
- A release's name may have folders in it, but can't lead out of the folder of samples. It can be
  listed only once, and files that aren't listed are ignored. An empty release always survives.
- The downloads of all the releases have to add up to less than 2^63.
- `plan` fails if a release changes while it's being read, or if `--out` is one of its inputs. It
  replaces an earlier plan whole or not at all. A large release is read in parts, and mustn't change
  from when `plan` starts until its last part has been read.
- The summary goes to standard error whenever `--out` and standard output are the same file. A named
  pipe or `>(command)` is refused as `--out`.
- A plan that's overwritten while it's being read gives the old plan's report or the new one's, or
  is refused.
- The same sample gives the same plan, byte for byte, on any processor and any number of cores.
- Plans are saved in the second file format, which earlier builds refuse. Those in the first format
  still open, though `survivors` is slower on them.
- A drive that's named twice to `survivors` counts as one failure.
