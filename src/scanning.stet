// Reads the sample releases into a catalog, on all cores.
import cores
import io
import ./catalog { Builder, Catalog, Piece }
import ./chunk_index { ChunkIndex, Index }
import ./fingerprints { Fingerprinter }
import ./hasher
import ./manifest { Entry }
import ./scanner { Scanner }

// A core is given about this many bytes of neighboring releases at a time. They tend to be versions
// of one package, and so to have the chunks that it has just seen.
const job_size = 8 * 1024 * 1024

// Opening a file takes about as long as scanning this many bytes.
const cost_of_opening = 16 * 1024

pub data NameOutsideFolder { release: Text }

// The releases from `first` up to `end`.
data Job { first: Size, end: Size }

// The scanners that no job is using. A core usually gets back the one that it has just put here.
locked port Idle = IdleScanners

port type IdleScanners { scanners: List<Scanner> = [] }

pub fn IdleScanners.take_one(edit self) -> Scanner? { @scanners.pop() }

pub fn IdleScanners.give_back(edit self, take scanner: Scanner) { @scanners.push(scanner) }

// Returns each release's file, or none if it can't be found. The scan reports why.
pub fn survey(folder: Path, entries: [Entry]) -> List<io.Stat?> {
  cores.fold(
    entries.chunks(256).list(),
    :in_order,
    List<io.Stat?>(),
    batch => batch.map(entry => io.stat(try folder.inside(entry.release)) catch _ { none }),
    (edit files, take more) => files.append(more),
  )
}

// `files` is from `survey`.
pub fn scan(folder: Path, entries: [Entry], take files: List<io.Stat?>) -> Catalog {
  jobs = jobs_for(files)
  fingerprinter = Fingerprinter.new()
  uses_lanes = hasher.lanes_are_faster()

  with Index = ChunkIndex.new(), Idle = IdleScanners {} {
    // Taking them in order gives the same plan on any number of cores.
    builder = cores.fold(
      jobs,
      :in_order,
      Builder.new(),
      job => {
        var scanner = Idle.take_one() else Scanner.new(fingerprinter, uses_lanes)
        found =
          entries[job.first..job.end].map(entry => read_pieces(edit scanner, folder, entry.release))
        Idle.give_back(scanner)
        (job, found)
      },
      (edit builder, take done) => {
        for at, pieces in done.1 {
          entry = entries[done.0.first + at]
          builder.add_release(entry.release, entry.downloads, pieces)
        }
      },
    )

    while Idle.take_one() is some(idle) {
      var scanner = idle
      scanner.finish()
    }

    builder.finish(Index.finish())
  }
}

fn jobs_for(files: [io.Stat?]) -> List<Job> {
  var jobs = List<Job>(), first = 0, cost = 0
  for release, file in files {
    cost += cost_of_opening + min(file?.size else 0, job_size)
    if cost >= job_size or release == files.size - 1 {
      jobs.push(Job { first, end: release + 1 })
      (first, cost) = (release + 1, 0)
    }
  }

  jobs
}

fn read_pieces(edit scanner: Scanner, folder: Path, release: Str) -> List<Piece> {
  file = io.open(folder.inside(release) else fail NameOutsideFolder { release })
  file.fail_if_changed(() => scanner.pieces(file, file.size()))
}
