# chunkguard

A registry that stores repeated content once can lose thousands of releases to one bad chunk.
chunkguard divides sample releases into chunks, weights each chunk by the downloads that depend on
it, and spends a parity budget on the heaviest. It then reports which releases survive any set of
failed drives. It can also store the releases with that parity, get them back, and repair the
drives.

## Try it

    stet build -o tmp/chunkguard
    demo/make-sample.sh tmp/sample

**`plan`** reads the releases that a CSV file lists, in its columns `release` and `downloads`. Each
release is one file in the folder. Use uncompressed archives, since compression hides what they
share. The budget is a size, such as `500MB` or `2GiB`, or a percentage of the distinct chunks'
bytes.

    $ tmp/chunkguard plan tmp/sample/releases --downloads tmp/sample/downloads.csv \
        --drives 8 --budget 15% -o tmp/sample/plan
    releases                          200
    downloads                   3,564,467
    bytes in releases         165,418,755
    distinct chunks                 3,065
    bytes in distinct chunks   28,058,127
    drives                              8
    budget                      4,208,719
      parity                    4,119,225
      padding                      75,383
      unspent                      14,111

    strength  data+parity  chunks  lightest   heaviest       bytes     parity  padding
           3          5+3     178   540,000  2,450,130   1,638,925    992,604   15,415
           2          6+2     435    34,375    540,000   3,944,204  1,323,610   26,626
           1          7+1   1,353     2,614     34,375  12,587,735  1,803,011   33,342
           0          8+0   1,099        25      2,614   9,887,263          0        0

A class of strength 3 can be rebuilt after any 3 drives fail. It's one Reed-Solomon stripe across
all the drives: here 5 hold its chunks, padded to the same height, and the last 3 hold parity.
Strength 0 has no parity. `lightest` and `heaviest` are download weights. With `-o /dev/stdout`, the
plan can be piped, and this summary goes to standard error.

**`--protect RELEASE`**, which may be repeated, makes `plan` give each of that release's chunks a
strength of at least 1, so that it survives the loss of any one drive. A heavier chunk is never
weaker, so all of those get parity too, and the rest of the budget is spent as usual. If that doesn't
fit, `plan` saves nothing, and gives a budget that would.

    $ tmp/chunkguard plan tmp/sample/releases --downloads tmp/sample/downloads.csv \
        --drives 8 --budget 5% --protect package29-5.0 -o tmp/sample/plan
    chunkguard: the budget is too small to protect those releases and all heavier chunks: 3655878 bytes would do

On a sample of **up to 20 distinct chunks**, it refuses only if no choice of classes fits, and gives
the least budget that does. On a larger one, it gives the least that any single class with those
chunks takes. Several classes can need less padding, so there it may refuse a budget that's enough.
Chunks of equal weight keep the order in which they were first seen, so list the release before
others with the same downloads, or theirs have to be protected too.

**`survivors`** takes the drives that have failed, numbered from 0. It needs only the plan.

    $ tmp/chunkguard survivors tmp/sample/plan 2 | head -6
    surviving releases: 188 of 200
    broken downloads: 6,678 of 3,564,467

    status    downloads  release
    broken        1,189  package29-5.0
    broken        1,111  package30-5.0

**`chunks`** lists every chunk, with how many releases depend on it and where it goes.

    $ tmp/chunkguard chunks tmp/sample/plan | head -2
    sha256,bytes,releases,weight,strength,drive
    2089175f4f1985c3b6a0885c3c16dccebb693624db9cb704276178c5d8197f27,8195,70,2450130,3,0

**`store`** writes the plan's releases to a file for each drive: `STORE/0/data`, `STORE/1/data` and
so on. Those folders may be mounted disks. All else goes in `STORE/index`. **Back that up,** since no
parity protects it, and nothing can be restored without it. It won't replace a store.

    $ tmp/chunkguard store tmp/sample/plan tmp/sample/releases -o tmp/sample/store
    releases stored: 200
    bytes on drives: 32,252,735

**`restore`** writes a release to standard output, and rebuilds what's missing or damaged. For a
broken release it writes nothing.

    $ rm -r tmp/sample/store/2
    $ tmp/chunkguard restore tmp/sample/store package1-5.0 | cmp - tmp/sample/releases/package1-5.0

**`check`** reads every drive, and says whether it's `ok`, `missing` or `damaged`. It then lists the
releases as `survivors` does. Damage counts only where it lies, so every drive can be damaged in a
different place and no protected chunk be lost.

    $ tmp/chunkguard check tmp/sample/store | sed -n '2,4p;10p'
    drive 1: ok
    drive 2: missing
    drive 3: ok
    surviving releases: 188 of 200

**`repair`** puts back all that can be worked out, and then reports as `check` does. A drive that it
made whole is `repaired`. One that has lost a chunk for good stays `damaged`, as drive 2 would here,
but its rebuilt classes are protected again. It's safe to kill.

The drives have no labels, so swapped disks, or the wrong index, look like damage. A drive is
*suspect* if its file is longer than the index says, or if more than half of the non-zero bytes that
can be read from it lie outside intact chunks and intact blocks of parity. If any is, `repair` names
them, changes nothing and exits with 2. Check the index and the mounts, and if they're right, use
**`--force`**. **This rule can miss a mix-up,** such as an index of a store that's mostly the same,
and `repair` then writes over healthy data. So see that the index is the store's own, and that each
disk is mounted in its own place, even if it doesn't refuse.

**If another store takes STORE's place during a run,** by a rename, a switched link or being stored
afresh, its files are left alone.
- `repair` finishes the store that it began with, or gives up with 2. It looks at the index just
  before and after it opens a drive, so an instant remains. A switch just then can leave an empty
  folder or file where the newer store had none, and a switch there and back isn't noticed. Nor is a
  store that's copied over the old one's own files, as by `cp`, while they're being mended.
- `store` fails with 2, and removes only the files that it made. It makes sure of each just before it
  removes it, so here too an instant remains. If a file is removed just then, and another is given
  its name in the very same folder, that one goes.

| Exit code | Meaning |
|-|-|
| 0 | It worked. A report from `survivors` may still have broken releases. |
| 1 | A mistake in the CSV file, a damaged plan or index, or a release that isn't as planned. |
| 2 | A wrong argument, a file that can't be read or saved, a release that can't be protected, a store that already exists or was replaced during the run, or a suspect drive. |
| 3 | The output couldn't be written. |
| 4 | The release to restore is broken, or `check` or `repair` ended with a drive that isn't whole. |

## Speed
`bench/make-load.py` makes 20,000 releases of 8.9 GB in all, with 2 GB in 210,000 distinct chunks,
and `bench/time-load.sh` times a build on them. On four cores with AVX-512, and with the releases
already in the system's cache:

| Command | Time | Memory |
|-|-|-|
| `plan`, for 12 drives and 10% | 1.3 s | 38 MB |
| `survivors`, from the 9 MB plan | 9 ms | 5 MB |
| `chunks` | 40 ms | 22 MB |
| `store`, which writes 2.2 GB and a 13 MB index | 5 s | 70 MB |
| `restore`, of a small release | 30 ms | 35 MB |
| `restore`, of 130 MB with a drive missing | 0.4 s | 50 MB |
| `check` | 0.5 s | 50 MB |
| `repair`, of a missing drive | 1.5 s | 60 MB |

The last five were timed by hand. They hold the index in memory, but only a small part of the
drives or the releases, so an 8 GB release on 12 drives takes under 200 MB.

With drives missing, `restore` takes about as long as `repair` and then `restore`, or less. On 256
drives:

| Release | Missing | `restore` | Memory | `repair`, then `restore` |
|-|-|-|-|-|
| 1 GiB of zeros | 1 | 0.3 s | 55 MB | 0.6 s |
| 300 MiB of random bytes | 64 | 1.5 s | 100 MB | 2.6 s |
| 4 GiB of random bytes | 64 | 27 s | 150 MB | 30 s |
| The same 300 MiB eight times over | 64 | 7 s | 100 MB | 3.2 s |

The last is slower because it keeps only 32 MiB of rebuilt chunks, the most repeated, and rebuilds
the others each time that they come.

`plan` is quickest if a package's versions are listed together. With them shuffled, it takes about
2 s.

`plan` takes the SHA-256 of each distinct chunk only once. It recognizes a repeat by comparing the
bytes, or by a 128-bit fingerprint whose key is drawn at random for each run. Whatever the releases
hold, the chance that it takes two given chunks for one is about 2^-90 at most.

## What's proved
The proofs are about calls that succeed. They don't rule out a panic, or that a good plan or sample
is refused. Those about a file suppose that it doesn't change while it's being read.
src/blueprint.stet defines a plan's weights, strengths, drives and survivors, and
src/file_format.stet says which plan a file's bytes stand for.

**Every plan that `plan` makes or `chunks` lists**
- Its parity and padding together don't exceed its budget. For `plan`, that's the size that was
  asked for, or that percentage of the distinct chunks' bytes, rounded down.
- A chunk with greater download weight is never in a weaker class than one with less.
- A chunk's weight is the downloads of the releases that the plan lists for it, each counted once.

A plan with no parity would meet these rules. That the budget buys any is only tested.

**Protecting a release**
- `plan` saves a plan only if every chunk of each release named by `--protect` has a strength of at
  least 1. That's checked on every run, and `plan` gives up otherwise. Finding such a plan, and the
  budget that a refusal gives, are only tested.
- Such a release survives the loss of any one drive, by the rule below.
- If the usual plan already protects the named releases, it's kept. That the saved file is then the
  same is only tested.

**Survivors**
- `survivors` finds that a release survives exactly when each of its chunks is on a working drive, or
  is in a class that has enough working drives to rebuild it. That's proved from the plan's bytes to
  the answer, except that reading a plan in the older, first format is only tested.
- It gives each chunk the same strength and drive as `chunks` does, and accepts no plan whose parity
  and padding exceed its budget, even a forged one.
- The report has one line for each release, with that release's own status, downloads and name. How
  a name is shown is only tested if it's empty, or has a space or anything but printable ASCII.

**Saving**
- If the bytes that `plan` saves are read back, `survivors` and `chunks` get the same plan: its
  drives, budget and classes, each release's name and downloads, and each chunk's size, releases and
  SHA-256.

**Dividing releases into chunks**
- A release's chunks cover each of its bytes once. Each is at most 64 KiB, and only the last can be
  under 2 KiB.
- Chunks that are taken for the same are listed once, with just the releases that have them. That
  they're taken for the same exactly when their bytes are is only tested.
- Once two releases have a boundary at the same place in content that they share, the search for
  boundaries cuts that content alike, apart from a release's last chunk. That the whole scan cuts
  where this search says, even when it recognizes a chunk that it has seen, is only tested.

**Stores**
- The lengths that are worked out for the drives' files add up to exactly the distinct chunks' bytes
  and the plan's parity and padding, and so keep within its budget.
- `restore` and `check` change no file.
- Without `--force`, `repair` changes no file until it has looked for suspect drives and found none.
  That it finds just the suspect ones is only tested.

That a store really gives back a release that `survivors` says survives, even a protected one, is
only tested. So is that `repair` loses nothing. Both suppose that the index is the store's own:
the rule for suspect drives doesn't catch every other index.

## What's checked on every run
- Each time a plan is read, all of it is checked against its checksum, and it's refused if that
  fails or if its parts don't fit together.
- The scan stops with a panic unless the releases reach the catalog in the CSV file's order, with
  none left out.
- `restore` checks each chunk against the plan's SHA-256, whether it was read or rebuilt. It's proved
  that one that succeeds has fetched such a chunk for each that the index lists, in that order.
- `repair` checks each chunk and block against its SHA-256, or that padding is zeros. It's proved to
  write only bytes that have passed, at their own offset. Setting a file's length is only tested.
- `store` checks that each release has just the chunks that the plan gives it, though not their order
  or how often each comes.
- Each time an index is read, all of it is checked against its checksum.

## What's only tested
- That the scan gives each release its own file and downloads, cuts it in the right places, tells
  which chunks are the same, and gives each its SHA-256. The whole scan is compared with a plain one.
- That a good plan is accepted, and that the checksum catches damage. Plans that earlier builds
  saved in both formats still give the same reports, and one in the second is written back as the
  same bytes. A plan that's overwritten while it's being read gives no crash and no mixed report.
- Passing the encoded plan to the disk and the report to the terminal, and that a save is all or
  nothing and never has the summary in it.
- That the rule for rebuilding is true of real parity. A test fills drives with Reed-Solomon
  stripes, measures them against the budget, and tries to recover each release after every possible
  failure of up to six drives.
- That `store` writes files of the right lengths, puts each byte in its place, and lists each
  release's chunks in their order, and that `restore` prints the chunks that it fetched. The layout
  and the parity are compared with plain ones, and an index with one that an earlier build saved.
- That a chunk comes back whenever the damage near it is within its strength, and that `check`
  agrees with `restore`, and with `survivors` if drives are only missing.
- That `repair` writes to the right drives, puts back all that it can and loses no release, and that
  `store` leaves an index only with whole drives. Both are tried with a kill, a power cut or a
  failing disk at each write, and beside a second run.
- Which drives are suspect, which is compared with a plain statement of the rule.
- That `repair` and `store` leave alone a store that takes their own's place. It's tried before each
  of their file operations.
- How much `restore` reads, and how long it takes, with drives missing.
- That the budget is spent well. The choice of classes is a heuristic. Tests find it the same as a
  plain planner's, and no worse than giving one strength to any number of the heaviest chunks. On a
  few small samples for three drives, it's within 10% of an exhaustive search. It can be further off
  where padding takes much of the budget, as NOTES.md says.
- That a protected release can be restored from a store that has lost a drive. Also that `--protect`
  finds a plan whenever a single class of the heaviest chunks, down to the release's lightest, fits
  the budget, and that a refusal gives the least budget at which one does. For up to 20 chunks, its
  refusals and budgets are compared with trying every choice of classes, on up to six drives.
- Which links are followed.
- Reading the CSV file, the budget's text and a plan in the first format.
- Printing `plan`'s summary, the list of chunks and the heading of the survival report, and that the
  report has the most downloaded first.
