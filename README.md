# chunkguard

A package registry that stores repeated content once can lose thousands of releases to one bad
chunk. chunkguard divides sample releases into chunks, weights each chunk by the downloads that
depend on it, and spends a fixed budget of parity on the heaviest. It then reports which releases
survive any set of failed drives. It can also store the releases with that parity, get them back,
and repair the drives.

## Plan the parity
From this folder, build the program and make a sample registry of 200 releases.

    stet build -o tmp/chunkguard
    demo/make-sample.sh tmp/sample

**`plan`** reads the releases that a CSV file lists, in its columns `release` and `downloads`. Each
release is one file in the folder. The budget is a size, such as `500MB` or `2GiB`, or a percentage
of the distinct chunks' bytes.

    $ tmp/chunkguard plan tmp/sample/releases --downloads tmp/sample/downloads.csv \
        --drives 8 --budget 15% -o tmp/sample/plan
    releases                          200
    downloads                   3,564,467
    bytes in releases         165,418,755
    distinct chunks                 3,065
    bytes in distinct chunks   28,058,127
    drives                              8
    budget                      4,208,719
      parity                    4,119,225
      padding                      75,383
      unspent                      14,111

    strength  data+parity  chunks  lightest   heaviest       bytes     parity  padding
           3          5+3     178   540,000  2,450,130   1,638,925    992,604   15,415
           2          6+2     435    34,375    540,000   3,944,204  1,323,610   26,626
           1          7+1   1,353     2,614     34,375  12,587,735  1,803,011   33,342
           0          8+0   1,099        25      2,614   9,887,263          0        0

Each row at the bottom is a class of chunks, and `lightest` and `heaviest` are their download
weights. A class of strength 3 can be rebuilt after any 3 drives fail, and one of strength 0 has no
parity. A class is one Reed-Solomon stripe across all the drives. In the first row, 5 drives hold
its chunks, padded to the same height, and the last 3 hold parity.

**`survivors`** says which releases would be left if the drives that you name failed. Drives are
numbered from 0, and it needs only the plan.

    $ tmp/chunkguard survivors tmp/sample/plan 2 | head -6
    surviving releases: 188 of 200
    broken downloads: 6,678 of 3,564,467

    status    downloads  release
    broken        1,189  package29-5.0
    broken        1,111  package30-5.0

**`chunks`** lists every chunk, with how many releases depend on it and where it goes.

    $ tmp/chunkguard chunks tmp/sample/plan | head -2
    sha256,bytes,releases,weight,strength,drive
    2089175f4f1985c3b6a0885c3c16dccebb693624db9cb704276178c5d8197f27,8195,70,2450130,3,0

**`--protect RELEASE`**, which may be repeated, makes `plan` give that release enough parity to
survive the loss of any one drive. Every heavier chunk then gets parity too, and the rest of the
budget is spent as usual. If that doesn't fit, `plan` saves nothing, and gives a budget that would.

    $ tmp/chunkguard plan tmp/sample/releases --downloads tmp/sample/downloads.csv \
        --drives 8 --budget 5% --protect package29-5.0 -o tmp/sample/plan
    chunkguard: the budget is too small to protect those releases and all heavier chunks: 3655878 bytes would do

To pipe a plan, use `-o /dev/stdout`. The summary then goes to standard error.

## Store, restore and repair
**`store`** writes the plan's releases to a file for each drive: `STORE/0/data`, `STORE/1/data` and
so on. Those folders may be mounted disks. All else goes in `STORE/index`, so **back that file up.**

    $ tmp/chunkguard store tmp/sample/plan tmp/sample/releases -o tmp/sample/store
    releases stored: 200
    bytes on drives: 32,252,735

**`restore`** writes a release to standard output, and rebuilds what's missing or damaged. For a
broken release it writes nothing.

    $ rm -r tmp/sample/store/2
    $ tmp/chunkguard restore tmp/sample/store package1-5.0 | cmp - tmp/sample/releases/package1-5.0

**`check`** reads every drive, and says whether it's `ok`, `missing` or `damaged`. It then lists the
releases as `survivors` does. Damage counts only where it lies, so every drive can be damaged in a
different place and no protected chunk be lost.

    $ tmp/chunkguard check tmp/sample/store | sed -n '2,4p;10p'
    drive 1: ok
    drive 2: missing
    drive 3: ok
    surviving releases: 188 of 200

**`repair`** puts back all that can be worked out, and then reports as `check` does. It's safe to
kill. A drive that it made whole is `repaired`. Here drive 2 has lost its chunks of strength 0 for
good, so it stays `damaged`, but its other classes are protected again.

    $ tmp/chunkguard repair tmp/sample/store | sed -n '3p;10p'
    drive 2: damaged
    surviving releases: 188 of 200

## Exit codes
| Exit code | Meaning |
|-|-|
| 0 | It worked. A report from `survivors` may still have broken releases. |
| 1 | A mistake in the CSV file, a damaged plan or index, or a release that isn't as planned. |
| 2 | A wrong argument, a file that can't be read or saved, a release that can't be protected, a store that already exists or was replaced during the run, or a suspect drive. |
| 3 | The output couldn't be written. |
| 4 | The release to restore is broken, or `check` or `repair` ended with a drive that isn't whole. |

## Limits
These are the limits to know before you rely on it. NOTES.md has the smaller rules.

**Planning**
- Compression hides what releases share, so use uncompressed archives.
- The classes are chosen by a heuristic, so the plan isn't always the best one. It can be further
  off where padding takes much of the budget.
- With over 20 distinct chunks, `--protect` may refuse a budget that's enough. It then asks for the
  least that any single class with those chunks takes, though several classes can need less padding.
  With up to 20, it refuses only if no choice of classes fits, and asks for the least that does.
- Ties can make `--protect` costly. Chunks of equal weight keep the order in which they were first
  seen, so list the release before others with the same downloads, or theirs have to be protected
  too.
- `plan -o` can replace a store's file, whether that's the index or a drive's, and gives no warning.
- `plan` recognizes a repeated chunk by comparing the bytes, or by a 128-bit fingerprint whose key
  is drawn at random for each run. Whatever the releases hold, the chance that it takes two given
  chunks for one is about 2^-90 at most.

**Stores**
- No parity protects the index, and nothing can be restored without it.
- `store` won't replace a store. It checks that each release has just the chunks that the plan gives
  it, but not their order or how often each comes.
- `check` doesn't notice that two mirrored drives are one file, as after a tool has merged
  duplicates by a hard link. It calls both `ok`, though only one copy is left.
- `restore` keeps only 32 MiB of rebuilt chunks, the most repeated, and rebuilds the others each
  time that they come. A release that repeats more lost content than that is slower to restore.

**Swapped disks, or the wrong index**
- The drives have no labels, so a mix-up looks like damage. A drive is *suspect* if its file is
  longer than the index says, or if more than half of the non-zero bytes that can be read from it
  lie outside intact chunks and intact blocks of parity.
- If any drive is suspect, `repair` names them, changes nothing and exits with 2. Check the index
  and the mounts, and if they're right, use `--force`.
- **This rule can miss a mix-up,** such as an index of a store that's mostly the same, and `repair`
  then writes over healthy data. So see that the index is the store's own, and that each disk is
  mounted in its own place, even if it doesn't refuse.

**A store that's replaced during a run**
- If another store takes STORE's place, by a rename, a switched link or being stored afresh, its
  files are left alone, apart from the cases below.
- `repair` finishes the store that it began with, or gives up with 2. It looks at the index just
  before and after it opens a drive, so an instant remains. A switch just then can leave an empty
  folder or file where the newer store had none, and a switch there and back isn't noticed. Nor is a
  store that's copied over the old one's own files, as by `cp`, while they're being mended.
- `store` fails with 2, and removes only the files that it made. It makes sure of each just before
  it removes it, so here too an instant remains. If a file is removed just then, and another is
  given its name in the very same folder, that one goes.

## What's proved, and what's only tested
`stet prove --thorough` checks the proofs, and `stet test --thorough --scripts` runs the tests. The
proofs are about calls that succeed. They don't rule out a panic, or that a good plan or sample is
refused. Those about a file suppose that it doesn't change while it's being read.
src/blueprint.stet defines a plan's weights, strengths, drives and survivors, and
src/file_format.stet says which plan a file's bytes stand for.

### The budget and the classes
It's **proved** of every plan that `plan` makes or `chunks` lists that:
- Its parity and padding together don't exceed its budget. For `plan`, that's the size that was
  asked for, or that percentage of the distinct chunks' bytes, rounded down.
- A chunk with greater download weight is never in a weaker class than one with less.
- A chunk's weight is the downloads of the releases that the plan lists for it, each counted once.

A plan with no parity would meet these rules, so it's **only tested** that the budget is spent well.
The classes are the same as a plain planner's, and no worse than giving one strength to any number
of the heaviest chunks. On a few small samples for three drives, the risk is within 10% of what an
exhaustive search finds. Reading the CSV file and the budget's text, and printing the summary and
the list of chunks, are only tested too.

### Which releases survive
It's **proved,** from the plan's bytes to the answer, that `survivors` finds that a release survives
exactly when each of its chunks is on a working drive, or is in a class that has enough working
drives to rebuild it. It gives each chunk the same strength and drive as `chunks` does, and accepts
no plan that's over its budget, even a forged one. The report has one line for each release, with
that release's own status, downloads and name.

It's **only tested** that this rule is true of real parity, after every possible failure of up to
six drives. So are reading a plan in the older, first format, the report's heading and order, and
passing it to the terminal. How a name is shown is only tested if it's empty, or has a space or
anything but printable ASCII.

### Protecting a release
It's **checked on every run** that each chunk of a release named by `--protect` has parity, and
`plan` gives up otherwise. It's **proved** that such a release survives the loss of any one drive,
by the rule above, and that the usual plan is kept if it already protects the named releases.

It's **only tested** that the saved file is then the same, that a protecting plan is found when the
limits above say so, and that a refusal gives the right budget. For up to 20 chunks, the tests
compare those with trying every choice of classes, on up to six drives.

### Dividing releases into chunks
It's **proved** that a release's chunks cover each of its bytes once, that each is at most 64 KiB,
and that only the last can be under 2 KiB. Chunks that are taken for the same are listed once, with
just the releases that have them. Once two releases have a boundary at the same place in content
that they share, the search for boundaries cuts that content alike, apart from a release's last
chunk. It's **checked on every run** that the releases reach the catalog in the CSV file's order,
with none left out.

It's **only tested,** against a plain scan, that each release gets its own file and downloads, and
is cut where that search says. So is that chunks are taken for the same exactly when their bytes
are, and that each gets its own SHA-256.

### Saving a plan
It's **proved** that if the bytes that `plan` saves are read back, `survivors` and `chunks` get the
same plan: its drives, budget and classes, each release's name and downloads, and each chunk's size,
releases and SHA-256. It's **checked on every run** that all of a plan or an index matches its
checksum, and that its parts fit together.

It's **only tested** that the checksum catches damage, and that a good plan is accepted, even one
that an earlier build saved. So is that a save puts the whole plan on the disk or none of it, with
no summary in it, and that a plan that's overwritten while it's being read gives no crash and no
mixed report.

### Stores
It's **proved** that the lengths that are worked out for the drives' files add up to exactly the
distinct chunks' bytes and the plan's parity and padding. `restore` and `check` change no file.
Without `--force`, `repair` changes none until it has looked for suspect drives and found none.

It's **checked on every run** that each chunk or block that `restore` fetches or `repair` writes has
the SHA-256 that the index gives it, or is zeros if it's padding. It's proved that a `restore` that
succeeds has fetched such a chunk for each that the index lists, in that order, and that `repair`
writes only such bytes, at their own offset.

The rest is **only tested,** and supposes that the index is the store's own:
- `store` gives each file its length and each byte its place, as a plain model does, and lists each
  release's chunks in their order. `restore` prints the chunks that it fetched.
- A store gives back each release that `survivors` says survives, even a protected one. A chunk
  comes back whenever the damage near it is within its strength, and `check` agrees with `restore`.
- `repair` writes to the right drives, sets their lengths, puts back all that it can and loses no
  release. `store` leaves an index only with whole drives. Both are tried with a kill, a power cut
  or a failing disk at each write, beside a second run, and with the store replaced before each of
  their file operations.
- `repair` finds just the drives that a plain statement of the rule calls suspect.
- Only the links that NOTES.md allows are followed.
- With drives missing, `restore` keeps within a limit on how much it reads and how long it takes.

## Speed
`bench/make-load.py` makes 20,000 releases of 8.9 GB in all, with 2 GB in 210,000 distinct chunks,
and `bench/time-load.sh` times a build on them. On four cores with AVX-512, and with the releases
already in the system's cache:

| Command | Time | Memory |
|-|-|-|
| `plan`, for 12 drives and 10% | 1.3 s | 38 MB |
| `survivors`, from the 9 MB plan | 9 ms | 5 MB |
| `chunks` | 40 ms | 22 MB |
| `store`, which writes 2.2 GB and a 13 MB index | 5 s | 70 MB |
| `restore`, of a small release | 30 ms | 35 MB |
| `restore`, of 130 MB with a drive missing | 0.4 s | 50 MB |
| `check` | 0.5 s | 50 MB |
| `repair`, of a missing drive | 1.5 s | 60 MB |

The last five were timed by hand. They hold the index in memory, but only a small part of the
drives or the releases, so an 8 GB release on 12 drives takes under 200 MB.

With drives missing, `restore` takes about as long as `repair` and then `restore`, or less. On 256
drives:

| Release | Missing | `restore` | Memory | `repair`, then `restore` |
|-|-|-|-|-|
| 1 GiB of zeros | 1 | 0.3 s | 55 MB | 0.6 s |
| 300 MiB of random bytes | 64 | 1.5 s | 100 MB | 2.6 s |
| 4 GiB of random bytes | 64 | 27 s | 150 MB | 30 s |
| The same 300 MiB eight times over | 64 | 7 s | 100 MB | 3.2 s |

The last row shows the limit on rebuilt chunks that's described above. `plan` is quickest if a
package's versions are listed together. With them shuffled, it takes about 2 s.

## Finding your way in the code
src/main.stet has the commands, and each module in src/ begins by saying what it's for.
- `plan` starts in scanning.stet, chooses the classes in planner.stet, and saves them by
  plan_file.stet.
- A store is laid out by drive_map.stet and read by drives.stet. Its commands are in storing.stet,
  restoring.stet, checking.stet and repairing.stet.
- The tests share the helpers in commands.tests, example.tests, fixtures.tests and samples.tests.
  The scripts in test/ try the built program on real files.
- plain.tests, plain_store.tests and erasure.tests are slow models. Keep them, and the spec
  functions in blueprint.stet and file_format.stet, apart from the code that they check.
