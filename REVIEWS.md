# Reviews

## 2027-01-07, of d8c3796

### Bugs, worst first

**1. With an out-of-date backup of the index, `repair` destroys healthy drives, and exits with 0.**
The owner has stored again with one more release, loses the index, and puts back the earlier one.

    mkdir in; seq 1 1000 > in/a; seq 2000 90000 > in/b
    printf 'release,downloads\na,9\n' > old.csv
    printf 'release,downloads\na,9\nb,5\n' > new.csv
    for s in old new; do
      chunkguard plan in --downloads $s.csv --drives 3 --budget 60% -o $s.plan
      chunkguard store $s.plan in -o $s
    done
    mv new/index right; cp old/index new/index
    chunkguard repair new
    mv right new/index; chunkguard check new

- *Right:* both releases are still there once the right index is back. Every drive held just what
  `store` wrote, and `repair` is meant to lose nothing. README.md tells the owner to back the index
  up, so it's an ordinary mistake. No rule names this case, and the only warning is about mounts,
  which were right here.
- *Seen:* `repair` cut the drives' files from 820,845 bytes to 3,893, two of them to nothing. It
  called all three `repaired`, gave no warning, and exited with 0. With the right index back, 0 of 2
  releases survive, though both had parity. A store of 202 releases lost 190 in the same way, and
  there the exit code was 4.

**2. `--protect` can ask for well over twice the budget that the same command succeeds with.**

    mkdir in; echo release,downloads > d.csv
    add() { head -c $2 /dev/zero | tr '\0' $1 > in/$1; echo $1,$3 >> d.csv; }
    add a 300 500000; add b 300 30000; add c 600 10000
    add d 1600 700; add e 1600 50; add f 1600 40; add g 1600 5
    chunkguard plan in --downloads d.csv --drives 5 --budget 3399 --protect g -o p

- *Right:* a budget near 3,400, since the ticket wants one "which isn't needlessly large". With
  `--budget 3400` the command succeeds, and all seven releases survive any one drive. NOTES.md only
  allows that several classes may need "a little less".
- *Seen:* "8400 bytes would do". With files 40 times as large, it asks for 336,000 where 136,000
  works.
- A budget can also be called "too small" when a smaller one works. Take releases a to j with the
  sizes 500, 700, 500, 200, 1400, 500, 300, 1700, 2000 and 1900, and the downloads 900000, 400000,
  400000, 200000, 100000, 70000, 7000, 2000, 100 and 1. On 5 drives, `--protect j` succeeds with
  3800 and 8000. It's refused with 4000, 6000 and 8799, and asks for 8800.
- It's rare, and I saw it only with few chunks. I searched for those two samples. Of 2,288 refusals
  on random ones, a budget one byte smaller worked in four, and the worst was 44% over. On the demo's
  sample, no smaller budget that I tried worked, in 40 cases.

### Known gaps that could hurt, for the owner to decide
- **Ties can make `--protect` very costly.** A 200 KB fix with no downloads, listed after 200 other
  such releases, needs 5,827,120 bytes on 8 drives. Listed before them, it needs 79,560. The refusal
  speaks only of "heavier chunks", so nothing suggests moving the line. This is NOTES.md's open
  question, and close to the ticket's own example.
- **`repair` still writes over swapped disks, and into an empty mount folder,** which it calls
  `repaired`. The owner has accepted this for now.
- **`store` accepts a release that has changed only in how often its chunks come.** A file of 128 KiB
  of zeros that was cut to 64 KiB after `plan` was stored, and restored, as 64 KiB.

Smaller things, which aren't bugs: `plan -o STORE/index` replaces a store's index without a word.
`store` refuses a PLAN or FOLDER that's a link out of STORE, as can happen with `-o .`. A name such as
`./a` is refused as not "inside the folder".

### What I tried, and found right
- 5,343 random samples on 2 to 30 drives, against a separate model: chunks, digests, weights, the
  order of strengths, the budget, `--protect` and survivors. Each was stored, had drives removed, cut,
  lengthened or altered, and went through `check`, `restore` and `repair`. Every budget that a
  refusal gave worked, and so did a larger one.
- 4 GB of distinct chunks, 300,000 small releases, and one release of 5 GB, on up to 256 drives.
  `plan` took under 2 s, `store` 20 s at most, and `repair` 5 s.
- Odd names, CSV files and budgets. Links, loops, pipes and folders in place of files. A plan piped
  into `store`, a plan and an index cut short, a release changed during `plan`, two `store`s and two
  `repair`s at once, and too few file handles.
