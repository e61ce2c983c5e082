# chunkguard

A registry that stores repeated content once can lose thousands of releases to one bad chunk.
chunkguard divides sample releases into chunks, weights each chunk by the downloads that depend on
it, and spends a parity budget on the heaviest. It then reports which releases survive any set of
failed drives. It makes a plan for a store to follow, and doesn't write the parity itself.

## Try it

    stet build -o tmp/chunkguard
    demo/make-sample.sh tmp/sample

**`plan`** reads the releases that a CSV file lists, in its columns `release` and `downloads`. Each
release is one file in the folder. Use uncompressed archives, since compression hides what they
share. The budget is a size, such as `500MB` or `2GiB`, or a percentage of the distinct chunks'
bytes.

    $ tmp/chunkguard plan tmp/sample/releases --downloads tmp/sample/downloads.csv \
        --drives 8 --budget 15% -o tmp/sample/plan
    releases                          200
    downloads                   3,564,467
    bytes in releases         165,418,755
    distinct chunks                 3,065
    bytes in distinct chunks   28,058,127
    drives                              8
    budget                      4,208,719
      parity                    4,119,225
      padding                      75,383
      unspent                      14,111

    strength  data+parity  chunks  lightest   heaviest       bytes     parity  padding
           3          5+3     178   540,000  2,450,130   1,638,925    992,604   15,415
           2          6+2     435    34,375    540,000   3,944,204  1,323,610   26,626
           1          7+1   1,353     2,614     34,375  12,587,735  1,803,011   33,342
           0          8+0   1,099        25      2,614   9,887,263          0        0

A class of strength 3 can be rebuilt after any 3 drives fail. It's one Reed-Solomon stripe across
all the drives: here 5 hold its chunks, padded to the same height, and the last 3 hold parity.
Strength 0 has no parity. `lightest` and `heaviest` are download weights.

**`survivors`** takes the drives that have failed, numbered from 0. It needs only the plan.

    $ tmp/chunkguard survivors tmp/sample/plan 2 | head -6
    surviving releases: 188 of 200
    broken downloads: 6,678 of 3,564,467

    status    downloads  release
    broken        1,189  package29-5.0
    broken        1,111  package30-5.0

**`chunks`** lists every chunk, with how many releases depend on it and where it goes.

    $ tmp/chunkguard chunks tmp/sample/plan | head -2
    sha256,bytes,releases,weight,strength,drive
    2089175f4f1985c3b6a0885c3c16dccebb693624db9cb704276178c5d8197f27,8195,70,2450130,3,0

The exit code is 0 for a report, even one with broken releases. It's 1 for a mistake in the CSV file
or a damaged plan, 2 for a wrong argument or a file that can't be read or saved, and 3 if the output
couldn't be written.

## Speed
`bench/make-load.py` makes 20,000 releases of 8.9 GB in all, with 2 GB in 210,000 distinct chunks,
and `bench/time-load.sh` times a build on them. On four cores with AVX-512, and with the releases
already in the system's cache:

| Command | Time | Memory |
|-|-|-|
| `plan`, for 12 drives and 10% | 1.3 s | 38 MB |
| `survivors`, from the 9 MB plan | 6 ms | 5 MB |
| `chunks` | 40 ms | 22 MB |

`plan` is quickest if a package's versions are listed together. With them shuffled, it takes about
2 s.

It takes the SHA-256 of each distinct chunk only once. It recognizes a repeat by comparing the
bytes, or by a 128-bit fingerprint whose key is drawn at random for each run. Whatever the releases
hold, the chance that it takes two given chunks for one is about 2^-90 at most.

## What's proved
These hold for every plan that `plan` makes or `chunks` lists:
- Its parity and padding together don't exceed its budget in bytes.
- A chunk with greater download weight is never in a weaker class than one with less.
- A chunk's weight is the sum of the downloads of the releases in its reference list, and no list
  has a release twice.

For a plan that's held whole in memory, a release is found to survive exactly when every chunk that
lists it is on a working drive, or is in a class that has enough working drives to rebuild it.
`survivors` does that for a plan in the first file format. It reads any later one a page of chunks
at a time. It then uses the same proved functions for a page's weights, strengths and lost chunks,
but putting the pages together is only tested.

The proofs are about calls that return, so they don't rule out a panic.

## What's only tested
- Finding the chunks, their digests and their reference lists, against plain versions.
- That reading a plan by pages gives the survivors, parity and padding of the whole plan.
- That the rule for rebuilding is true of real parity. A test fills drives with Reed-Solomon
  stripes, measures them against the budget, and tries to recover each release after every possible
  failure of up to six drives.
- That the budget is spent well. The choice of classes is a heuristic. Tests find it the same as a
  plain planner's, no worse than giving all chunks one strength, and within 10% of an exhaustive
  search on small samples.
- Reading the CSV file and the budget, saving and reading a plan, and printing the reports.

Each time a plan is read, all of it is checked against its checksum and its budget, and it's refused
if it fails or if its parts don't fit together.
