# Reviews

## 2027-01-07, of d8c3796

### Bugs, worst first

**1. With an out-of-date backup of the index, `repair` destroys healthy drives, and exits with 0.**
The owner has stored again with one more release, loses the index, and puts back the earlier one.

    mkdir in; seq 1 1000 > in/a; seq 2000 90000 > in/b
    printf 'release,downloads\na,9\n' > old.csv
    printf 'release,downloads\na,9\nb,5\n' > new.csv
    for s in old new; do
      chunkguard plan in --downloads $s.csv --drives 3 --budget 60% -o $s.plan
      chunkguard store $s.plan in -o $s
    done
    mv new/index right; cp old/index new/index
    chunkguard repair new
    mv right new/index; chunkguard check new

- *Right:* both releases are still there once the right index is back. Every drive held just what
  `store` wrote, and `repair` is meant to lose nothing. README.md tells the owner to back the index
  up, so it's an ordinary mistake. No rule names this case, and the only warning is about mounts,
  which were right here.
- *Seen:* `repair` cut the drives' files from 820,845 bytes to 3,893, two of them to nothing. It
  called all three `repaired`, gave no warning, and exited with 0. With the right index back, 0 of 2
  releases survive, though both had parity. A store of 202 releases lost 190 in the same way, and
  there the exit code was 4.

**2. `--protect` can ask for well over twice the budget that the same command succeeds with.**

    mkdir in; echo release,downloads > d.csv
    add() { head -c $2 /dev/zero | tr '\0' $1 > in/$1; echo $1,$3 >> d.csv; }
    add a 300 500000; add b 300 30000; add c 600 10000
    add d 1600 700; add e 1600 50; add f 1600 40; add g 1600 5
    chunkguard plan in --downloads d.csv --drives 5 --budget 3399 --protect g -o p

- *Right:* a budget near 3,400, since the ticket wants one "which isn't needlessly large". With
  `--budget 3400` the command succeeds, and all seven releases survive any one drive. NOTES.md only
  allows that several classes may need "a little less".
- *Seen:* "8400 bytes would do". With files 40 times as large, it asks for 336,000 where 136,000
  works.
- A budget can also be called "too small" when a smaller one works. Take releases a to j with the
  sizes 500, 700, 500, 200, 1400, 500, 300, 1700, 2000 and 1900, and the downloads 900000, 400000,
  400000, 200000, 100000, 70000, 7000, 2000, 100 and 1. On 5 drives, `--protect j` succeeds with
  3800 and 8000. It's refused with 4000, 6000 and 8799, and asks for 8800.
- It's rare, and I saw it only with few chunks. I searched for those two samples. Of 2,288 refusals
  on random ones, a budget one byte smaller worked in four, and the worst was 44% over. On the demo's
  sample, no smaller budget that I tried worked, in 40 cases.

### Known gaps that could hurt, for the owner to decide
- **Ties can make `--protect` very costly.** A 200 KB fix with no downloads, listed after 200 other
  such releases, needs 5,827,120 bytes on 8 drives. Listed before them, it needs 79,560. The refusal
  speaks only of "heavier chunks", so nothing suggests moving the line. This is NOTES.md's open
  question, and close to the ticket's own example.
- **`repair` still writes over swapped disks, and into an empty mount folder,** which it calls
  `repaired`. The owner has accepted this for now.
- **`store` accepts a release that has changed only in how often its chunks come.** A file of 128 KiB
  of zeros that was cut to 64 KiB after `plan` was stored, and restored, as 64 KiB.

Smaller things, which aren't bugs: `plan -o STORE/index` replaces a store's index without a word.
`store` refuses a PLAN or FOLDER that's a link out of STORE, as can happen with `-o .`. A name such as
`./a` is refused as not "inside the folder".

### What I tried, and found right
- 5,343 random samples on 2 to 30 drives, against a separate model: chunks, digests, weights, the
  order of strengths, the budget, `--protect` and survivors. Each was stored, had drives removed, cut,
  lengthened or altered, and went through `check`, `restore` and `repair`. Every budget that a
  refusal gave worked, and so did a larger one.
- 4 GB of distinct chunks, 300,000 small releases, and one release of 5 GB, on up to 256 drives.
  `plan` took under 2 s, `store` 20 s at most, and `repair` 5 s.
- Odd names, CSV files and budgets. Links, loops, pipes and folders in place of files. A plan piped
  into `store`, a plan and an index cut short, a release changed during `plan`, two `store`s and two
  `repair`s at once, and too few file handles.

## 2027-01-07, a second review, of 5567e78

The code hasn't changed since the review above, so its bugs stand. These are further ones.

### Bugs, worst first

All three start from these files. The first two depend on timing, and each happened in 5 tries of 5
on four cores. A larger store leaves more time for them.

    mkdir in; head -c 1G /dev/urandom > in/a; head -c 20M /dev/urandom > in/b
    printf 'release,downloads\na,9\n' > a.csv
    printf 'release,downloads\nb,9\n' > b.csv
    printf 'release,downloads\na,9\nb,5\n' > ab.csv
    for s in a b ab; do
      chunkguard plan in --downloads $s.csv --drives 12 --budget 5% -o $s.plan
    done

**1. A `store` that fails can delete every drive of another run's finished store.** The owner starts
with the wrong plan, clears the folder and stores again, while the first run is still going.

    chunkguard store a.plan in -o s & sleep 0.2
    rm -r s; chunkguard store b.plan in -o s; chunkguard check s
    wait; chunkguard check s

- *Right:* the first run fails, and the second store stays whole. NOTES.md says that `store` replaces
  nothing, and that a failed one removes "its files". It didn't write these.
- *Seen:* the second `store` exited with 0, and `check` found 12 drives ok. The first run then exited
  with 2, saying only that "the drives didn't give back what was written to them". After that all 12
  drives were `missing`, only the index was left, and 0 of 1 releases survived.

**2. If a new store is moved into place during `repair`, it loses a release for good.** `store` won't
replace a store, so building one beside it and renaming is a natural way to add a release.

    chunkguard store a.plan in -o live; rm live/3/data
    chunkguard store ab.plan in -o next; chunkguard check next
    chunkguard repair live & sleep 0.1
    mv live old; mv next live
    wait; chunkguard check live

- *Right:* the new store keeps both releases, whether `repair` goes on with the old one or gives up.
  By rule 9, it never loses a release that could be restored before it. Unlike in the first review's
  bug 1, each store had its own index throughout.
- *Seen:* `repair` cut the new store's healthy drive 3 from 95,784,655 bytes to 93,955,217, and exited
  with 4. That store went from 2 of 2 releases to 1 of 2, and another `repair` didn't bring `a` back.
  The same happened when STORE was a link that was switched with `ln -sfn`.

**3. With very many drives and one missing, `restore` takes minutes where two seconds would do.** The
release here is a blank disk image.

    truncate -s 1G in/img; head -c 300M /dev/urandom > in/c
    printf 'release,downloads\nimg,9\nc,9\n' > img.csv
    chunkguard plan in --downloads img.csv --drives 256 --budget 10% -o img.plan
    chunkguard store img.plan in -o wide; rm -r wide/0
    time chunkguard restore wide img | cmp - in/img

- *Right:* a few seconds. On the same store, `repair` takes 0.5 s, and `restore` after it 1.2 s.
- *Seen:* 167 s, with no output for the first 86 s. The bytes were right. It took 12 s on 60 drives,
  and only 2 s on 12, which is what the owner has.
- Content with no repeats is slow too if many drives are gone. With 64 of 256 missing, 300 MB took
  22 s, against 3 s for `repair` and then `restore`.

### Gaps that could hurt, for the owner to decide
- **`check` doesn't notice that two mirrored drives are one file.** On 2 drives at 100%, both files
  have the same bytes. After `ln -f STORE/0/data STORE/1/data`, as a tool that merges duplicates would
  do, it calls both `ok` and exits with 0, though only one copy is left.
- **The index can't be a link to a safer disk,** since no link out of STORE is followed. `restore` and
  `check` exit with 2, and advise editing package.stet, which a user of the built command can't do.

### What I tried, and found right
- 4,642 random samples with releases of up to several megabytes: zeros, periodic content, and edited,
  cut or joined copies of each other, all protected, on 2 to 40 drives. Each plan was the same on
  fewer cores. Each store was damaged to its weakest class's full strength, on drives that changed
  along its length. Every release came back exactly, with `repair` started beside the `restore`s, and
  the repaired files were as stored.
- 39,082 damaged indexes and plans, in both formats. All were refused with 1, with no panic or report.
- Budgets from 20 KB to 28 MB on the demo's sample, on 2 to 256 drives, with and without `--protect`.
  A larger budget never left more than about 1% more risk. With up to 300,000 tiny releases and a few
  large chunks, no plan or refusal took over 7 s.
- A drive's file of over 4 GiB, cut short and repaired. A store of a store, inside it. Drives' folders
  that are links within STORE, 24 ways to name STORE, and releases named like options.
- Closed standard streams, a limit on file size, pipes that stall for two minutes, and CSV files with
  stray quotes, commas or headers.
