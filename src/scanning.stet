// Reads the sample releases into a catalog, on all cores.
import cores
import io
import ./catalog { Builder, Catalog, Piece, cover }
import ./chunk_index { ChunkIndex, Index }
import ./digests { Digests }
import ./fingerprints { Fingerprinter }
import ./hasher
import ./manifest { Entry }
import ./scanner { Scanner }

// A core is given a *job* at a time. That's part of a large release, or else neighboring releases,
// which tend to be versions of one package and to have the same chunks. Large jobs keep more of
// those together, but each core needs several, so that all finish at about the same time.
const smallest_job = 1024 * 1024
const largest_job = 16 * 1024 * 1024
const jobs_for_each_core = 8

// A smaller sample than this is hashed in less time than it takes to find the faster way.
const worth_timing = 4 * 1024 * 1024

// Opening a file takes about as long as scanning this many bytes.
const cost_of_opening = 16 * 1024

pub data NameOutsideFolder { release: Text }

// `bytes` is the size of all the releases. For proofs, it has each one's pieces and size too, and
// the id that the pieces give each of the catalog's chunks.
pub data Scanned {
  catalog: Catalog,
  digests: Digests,
  bytes: Size,
  releases: ProofOnly<List<List<Piece>>>,
  sizes: ProofOnly<List<Size>>,
  ids: ProofOnly<List<u32>>,
}

// What every job needs.
data Sample { folder: read Path, entries: [Entry], fingerprinter: Fingerprinter, uses_lanes: Bool }

data Part { release: Size, file: io.Stat, start: Size, end: Size }

type Job = whole(first: Size, end: Size) | part(Part)

type Found = whole(List<Divided>) | part(Stretch)

// All the pieces of a release of this size.
type Divided { release: Size, size: Size, pieces: List<Piece> }
  claim scanner.are_all_of(@pieces, @size)

// The pieces of a part, supposing that a chunk begins at its start.
type Stretch { part: Part, pieces: List<Piece> }
  claim scanner.are_from(@pieces, @part.start, @part.end, @part.file.size)

// While a large release's parts are being joined, this has its chunks up to `end`.
type Joined { release: Size = 0, size: Size = 0, pieces: List<Piece> = [], end: Size = 0 }
  claim @end <= @size and cover(@pieces, 0, @end)
  claim every piece in @pieces { scanner.is_large_enough(piece, @size) }

// `sizes` has the size of each release's file so far.
type Progress {
  builder: Builder = Builder.new(),
  sizes: ProofOnly<List<Size>> = proof_only([]),
  bytes: Size = 0,
  joined: Joined = Joined {},
}
  claim cover_files(@builder.releases, @sizes) and @bytes == @sizes.sum()

// Whether each release's pieces have each of its bytes once.
pub spec fn cover_files(releases: [List<Piece>], sizes: [Size]) -> Bool {
  releases.size == sizes.size
    and every release, pieces in releases { scanner.are_all_of(pieces, sizes[release]) }
}

// The scanners that no job is using. A core usually gets back the one that it has just put here.
locked port Idle = IdleScanners

port type IdleScanners { scanners: List<Scanner> = [] }

pub fn IdleScanners.take_one(edit self) -> Scanner? { @scanners.pop() }

pub fn IdleScanners.give_back(edit self, take scanner: Scanner) { @scanners.push(scanner) }

// Returns each release's file, or none if it can't be found. The scan reports why.
pub fn survey(folder: Path, entries: [Entry]) -> List<io.Stat?> {
  cores.fold(
    entries.chunks(256).list(),
    :in_order,
    List<io.Stat?>(),
    batch => batch.map(entry => io.stat(try folder.inside(entry.release)) catch _ { none }),
    (edit files, take more) => files.append(more),
  )
}

// Choices that affect only the speed.
pub data Tuning { job_size: Size, uses_lanes: Bool }

pub fn Tuning.for_sample(files: [io.Stat?]) -> Tuning {
  jobs = cores.count() * jobs_for_each_core
  share = files.sum(file => (cost_of_opening + (file?.size else 0)) / jobs)
  Tuning {
    job_size: share.clamp(smallest_job, largest_job),
    uses_lanes: share >= worth_timing / jobs and hasher.lanes_are_faster(),
  }
}

// `files` is from `survey`. The result doesn't depend on the tuning, or on the number of cores.
pub fn scan(folder: Path, entries: [Entry], take files: List<io.Stat?>, tuning: Tuning) -> Scanned {
  claim if succeeds {
    cover_files(result.releases, result.sizes)
      and result.bytes == result.sizes.sum()
      and result.catalog.is_of(result.releases, result.ids)
  }

  jobs = jobs_for(files, tuning.job_size)
  sample = Sample {
    folder,
    entries,
    fingerprinter: Fingerprinter.new(),
    uses_lanes: tuning.uses_lanes,
  }

  with Index = ChunkIndex.new(), Idle = IdleScanners {} {
    progress = cores.fold(
      jobs,
      :in_order,
      Progress {},
      job => sample.run(job),
      (edit progress, take found) => progress.add_job(sample, found),
    )

    while Idle.take_one() is some(idle) {
      var scanner = idle
      scanner.finish()
    }

    by_id = Index.finish()
    releases = progress.builder.releases
    (catalog, ids) = (take progress.builder).finish()
    Scanned {
      catalog,
      digests: Digests.filled_by(ids.size, position => by_id.at(ids[position])),
      bytes: progress.bytes,
      releases,
      sizes: progress.sizes,
      ids: proof_only(ids),
    }
  }
}

fn jobs_for(take files: List<io.Stat?>, job_size: Size) -> List<Job> {
  var jobs = List<Job>(), cost = 0
  for release, found in files {
    if found is some(file) and file.size > job_size {
      for start in 0..file.size by job_size {
        jobs.push(:part(Part { release, file, start, end: min(start + job_size, file.size) }))
      }

      continue
    }

    if cost < job_size and jobs.last() is some(:whole(first, _)) {
      jobs[jobs.size - 1] = :whole(first, release + 1)
    } else {
      jobs.push(:whole(release, release + 1))
      cost = 0
    }

    cost += cost_of_opening + (found?.size else 0)
  }

  jobs
}

fn Sample.run(self, job: Job) -> Found {
  match job {
    :whole(first, end) => :whole(@with_scanner((edit scanner) => {
      List.filled_by(end - first, at => @read_whole(first + at, edit scanner))
    }))
    :part(part) => :part(@read_part(part))
  }
}

fn Sample.read_whole(self, release: Size, edit scanner: Scanner) -> Divided {
  claim if succeeds {
    result.release == release and (any io.File.size(_) returned size { size == result.size })
  }

  file = @open(@entries[release].release)
  file.fail_if_changed(() => {
    size = file.size()
    Divided { release, size, pieces: scanner.pieces(file, size, 0, size) }
  })
}

// The parts of a release are read separately, so each checks that it's still the same file.
fn Sample.read_part(self, part: Part) -> Stretch {
  require part.start < part.end
  claim if succeeds { result.part == part }

  file = @open(@entries[part.release].release)
  file.fail_if_changed(() => {
    if file.stat() != part.file { fail file.error(:changed) }
    pieces =
      @with_scanner((edit scanner) => scanner.pieces(file, part.file.size, part.start, part.end))
    Stretch { part, pieces }
  })
}

fn Sample.open(self, release: Str) -> io.File {
  io.open(@folder.inside(release) else fail NameOutsideFolder { release })
}

fn Sample.with_scanner<T: Owned, E>(self, use: fn(edit Scanner) -> T fails E) -> T {
  var scanner = Idle.take_one() else Scanner.new(@fingerprinter, @uses_lanes)
  result = use(edit scanner)
  Idle.give_back(scanner)
  result
}

fn Progress.add_job(edit self, sample: Sample, take found: Found) {
  match take found {
    :whole(releases) => for divided in releases { @add_release(sample.entries, divided) }
    :part(stretch) => {
      part = stretch.part
      if part.start == 0 {
        @joined = Joined { release: part.release, size: part.file.size }
      }

      @joined.add_part(sample, stretch)
      if part.end < part.file.size { return }

      Joined { release, size, pieces, .. } = replace(edit @joined, Joined {})
      @add_release(sample.entries, Divided { release, size, pieces })
    }
  }
}

fn Progress.add_release(edit self, entries: [Entry], divided: Divided) {
  require divided.release == @builder.downloads.size
  claim @builder.downloads == old @builder.downloads + [entries[divided.release].downloads]
  claim @builder.releases == old @builder.releases + [divided.pieces]

  @builder.add_release(entries[divided.release].downloads, divided.pieces)
  @sizes = proof_only(@sizes + [divided.size])
  @bytes += divided.size
}

// A part was scanned as if a chunk began at its start, so its first few pieces are usually wrong.
// The real chunks are followed until one ends where a piece begins, and the rest are then right.
fn Joined.add_part(edit self, sample: Sample, stretch: Stretch) {
  require stretch.part.release == @release, stretch.part.file.size == @size
  claim @size == old @size and if succeeds { @end >= stretch.part.end }

  var start = stretch.part.start
  for at, piece in stretch.pieces {
    invariant @size == old @size and (at == 0 or @end >= start)
    invariant start
      == if at == 0 {
        stretch.part.start
      } else {
        stretch.pieces[at - 1].start + stretch.pieces[at - 1].size
      }

    if @end == start { @add([piece]) }
    start += piece.size
    if @end < start {
      @add(sample.read_part(Part { ..stretch.part, start: @end, end: start }).pieces)
    }
  }
}

fn Joined.add(edit self, pieces: [Piece]) {
  proved require scanner.are_from(pieces, @end, scanner.end_of(pieces), @size)
  claim @size == old @size and @end == scanner.end_of(pieces)

  proof catalog.cover_adds_up(pieces, @end, scanner.end_of(pieces))
  @pieces.extend(pieces)
  @end += pieces.sum(piece => piece.size)
}
