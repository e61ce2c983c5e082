// Reads the sample releases into a catalog, on all cores.
import cores
import io
import ./catalog { Builder, Catalog, Piece }
import ./chunk_index { ChunkIndex, Index }
import ./fingerprints { Fingerprinter }
import ./hasher { Digest }
import ./manifest { Entry }
import ./scanner { Scanner }
import ./shelves { Shelves }

// A core is given a *job* at a time. That's part of a large release, or else neighboring releases,
// which tend to be versions of one package and to have the same chunks. Large jobs keep more of
// those together, but each core needs several, so that all finish at about the same time.
const smallest_job = 1024 * 1024
const largest_job = 16 * 1024 * 1024
const jobs_for_each_core = 8

// A smaller sample than this is hashed in less time than it takes to find the faster way.
const worth_timing = 4 * 1024 * 1024

// Opening a file takes about as long as scanning this many bytes.
const cost_of_opening = 16 * 1024

pub data NameOutsideFolder { release: Text }

// `bytes` is the size of all the releases.
pub data Scanned { catalog: Catalog, digests: Digests, bytes: Size }

pub type Digests { by_id: Shelves<Digest>, ids: List<u32> }

// Takes a chunk's position in the catalog.
pub fn Digests.of(self, position: Size) -> Digest { @by_id.at(@ids[position]) }

// What every job needs.
data Sample { folder: read Path, entries: [Entry], fingerprinter: Fingerprinter, uses_lanes: Bool }

data Part { release: Size, file: io.Stat, start: Size, end: Size }

type Job = whole(first: Size, end: Size) | part(Part)

// While a large release's parts are being joined, `pieces` has its chunks up to `offset`.
data Progress { builder: Builder, bytes: Size = 0, pieces: List<Piece> = [], offset: Size = 0 }

// The scanners that no job is using. A core usually gets back the one that it has just put here.
locked port Idle = IdleScanners

port type IdleScanners { scanners: List<Scanner> = [] }

pub fn IdleScanners.take_one(edit self) -> Scanner? { @scanners.pop() }

pub fn IdleScanners.give_back(edit self, take scanner: Scanner) { @scanners.push(scanner) }

// Returns each release's file, or none if it can't be found. The scan reports why.
pub fn survey(folder: Path, entries: [Entry]) -> List<io.Stat?> {
  cores.fold(
    entries.chunks(256).list(),
    :in_order,
    List<io.Stat?>(),
    batch => batch.map(entry => io.stat(try folder.inside(entry.release)) catch _ { none }),
    (edit files, take more) => files.append(more),
  )
}

// Choices that affect only the speed.
pub data Tuning { job_size: Size, uses_lanes: Bool }

pub fn Tuning.for_sample(files: [io.Stat?]) -> Tuning {
  jobs = cores.count() * jobs_for_each_core
  share = files.sum(file => (cost_of_opening + (file?.size else 0)) / jobs)
  Tuning {
    job_size: share.clamp(smallest_job, largest_job),
    uses_lanes: share >= worth_timing / jobs and hasher.lanes_are_faster(),
  }
}

// `files` is from `survey`. The result doesn't depend on the tuning, or on the number of cores.
pub fn scan(folder: Path, entries: [Entry], take files: List<io.Stat?>, tuning: Tuning) -> Scanned {
  jobs = jobs_for(files, tuning.job_size)
  sample = Sample {
    folder,
    entries,
    fingerprinter: Fingerprinter.new(),
    uses_lanes: tuning.uses_lanes,
  }

  with Index = ChunkIndex.new(), Idle = IdleScanners {} {
    progress = cores.fold(
      jobs,
      :in_order,
      Progress { builder: Builder.new() },
      job => (copy job, sample.run(job)),
      (edit progress, take done) => progress.add_job(sample, done.0, done.1),
    )

    while Idle.take_one() is some(idle) {
      var scanner = idle
      scanner.finish()
    }

    by_id = Index.finish()
    (catalog, ids) = (take progress.builder).finish()
    Scanned { catalog, digests: Digests { by_id, ids }, bytes: progress.bytes }
  }
}

fn jobs_for(take files: List<io.Stat?>, job_size: Size) -> List<Job> {
  var jobs = List<Job>(), cost = 0
  for release, found in files {
    if found is some(file) and file.size > job_size {
      for start in 0..file.size by job_size {
        jobs.push(:part(Part { release, file, start, end: min(start + job_size, file.size) }))
      }

      continue
    }

    if cost < job_size and jobs.last() is some(:whole(first, _)) {
      jobs[jobs.size - 1] = :whole(first, release + 1)
    } else {
      jobs.push(:whole(release, release + 1))
      cost = 0
    }

    cost += cost_of_opening + (found?.size else 0)
  }

  jobs
}

// Returns the pieces of each release in the job.
fn Sample.run(self, job: Job) -> List<List<Piece>> {
  match job {
    :whole(first, end) => @with_scanner((edit scanner) => @entries[first..end].map(entry => {
      file = @open(entry.release)
      file.fail_if_changed(() => {
        size = file.size()
        scanner.pieces(file, size, 0, size)
      })
    }))
    :part(part) => [@read_part(part)]
  }
}

// The parts of a release are read separately, so each checks that it's still the same file.
fn Sample.read_part(self, part: Part) -> List<Piece> {
  file = @open(@entries[part.release].release)
  file.fail_if_changed(() => {
    if file.stat() != part.file { fail file.error(:changed) }
    @with_scanner((edit scanner) => scanner.pieces(file, part.file.size, part.start, part.end))
  })
}

fn Sample.open(self, release: Str) -> io.File {
  io.open(@folder.inside(release) else fail NameOutsideFolder { release })
}

fn Sample.with_scanner<T: Owned, E>(self, use: fn(edit Scanner) -> T fails E) -> T {
  var scanner = Idle.take_one() else Scanner.new(@fingerprinter, @uses_lanes)
  result = use(edit scanner)
  Idle.give_back(scanner)
  result
}

fn Progress.add_job(edit self, sample: Sample, job: Job, found: [List<Piece>]) {
  match job {
    :whole(first, _) => for at, pieces in found { @add_release(sample.entries[first + at], pieces) }
    :part(part) => {
      @add_part(sample, part, found[0])
      if part.end < part.file.size { return }

      pieces = replace(edit @pieces, [])
      @add_release(sample.entries[part.release], pieces)
      @offset = 0
    }
  }
}

fn Progress.add_release(edit self, entry: Entry, pieces: [Piece]) {
  @builder.add_release(entry.downloads, pieces)
  @bytes += pieces.sum(piece => piece.size)
}

// A part was scanned as if a chunk began at its start, so its first few pieces are usually wrong.
// The real chunks are followed until one ends where a piece begins, and the rest are then right.
fn Progress.add_part(edit self, sample: Sample, part: Part, pieces: [Piece]) {
  var start = part.start
  for piece in pieces {
    if @offset == start { @add_piece(piece) }
    start += piece.size
    if @offset < start {
      for real in sample.read_part(Part { ..part, start: @offset, end: start }) { @add_piece(real) }
    }
  }
}

fn Progress.add_piece(edit self, piece: Piece) {
  @pieces.push(piece)
  @offset += piece.size
}
