import sha256
import system { FakeDisk }
import ./chunker
import ./fixtures { noise }
import ./hasher { Digest }
import ./samples { weights_of }

with Fs, Disk, FileInfo, FileControl = FakeDisk.new()

fn scanned(entries: [Entry], job_size: Size = smallest_job) -> Catalog {
  scan("samples", entries, survey("samples", entries), Tuning {
    job_size,
    uses_lanes: true,
  }).catalog
}

data Row { digest: Digest, size: Int, weight: Int }

// Searches for every boundary and takes every SHA-256. Release n has 2^n downloads, so a chunk's
// weight says exactly which releases have it.
fn plain_rows(releases: [List<u8>]) -> List<Row> {
  var rows = Map<Digest, Row>()
  for release, content in releases {
    var at = 0
    while at < content.size {
      size = chunker.first_chunk_size(content[at..])
      digest = sha256.sha256(content[at..at + size])
      rows.get_or_insert(digest, Row { digest, size, weight: 0 }).weight |= 1 << release
      at += size
    }
  }

  rows.values()
}

fn check_against_plain(releases: [List<u8>], job_size: Size = smallest_job) {
  for at, content in releases { Fs.files["samples/r{at}"] = content }
  entries = List.filled_by(releases.size, at => Entry { release: "r{at}", downloads: 1 << at })

  Scanned { catalog, digests, bytes, .. } =
    scan("samples", entries, survey("samples", entries), Tuning { job_size, uses_lanes: true })
  weights = weights_of(catalog)
  rows = List.filled_by(weights.size, at => {
    Row { digest: digests.at(at), size: catalog.chunks[at].size, weight: weights[at] }
  })

  expect rows == plain_rows(releases)
  expect bytes == releases.sum(content => content.size)
}

test "reading in blocks gives the chunks of the whole file" {
  set_time_limit(120s)
  block = scanner.block_size
  check_against_plain([noise(1, each(0, 1, block, block + 1, 2 * block + 12_345))])
}

test "a version that's longer than the ring is recognized by its fingerprints" {
  set_time_limit(120s)
  content = noise(13, scanner.ring_size + 12_345)
  edited = concat([content[..500_000], "an insertion", content[500_000..]])
  check_against_plain([content, edited], job_size: largest_job)
}

test "a release that's read in parts has the same chunks, even if they never get in step" {
  set_time_limit(120s)
  blank = List.filled(200_000, u8(0))
  content = each(noise(7, 200_000), concat([noise(8, 20_000), blank, noise(9, 40_000)]))
  small = noise(10, 900)
  check_against_plain([small, content, small, content], job_size: each(30_000, 100_000, 199_999))
}

test "parts may be smaller than a chunk" {
  check_against_plain([noise(11, 25_000)], job_size: 1000)
}

type JobSize = Int where 1 <= it <= 50_000

test "the jobs have each byte of each release once, in order" (
  sizes: List<u16?>,
  job_size: JobSize,
) {
  Fs.files["model"] = []
  model = io.stat("model") else panic("it was written")
  files =
    sizes.map(size => size.map(bytes => io.Stat { ..model, size: Int(bytes) % (20 * job_size) }))

  var release = 0, offset = 0
  for job in jobs_for(files, job_size) {
    match job {
      :whole(first, end) => {
        expect first == release and offset == 0 and first < end
        release = end
      }
      :part(part) => {
        expect part.release == release and part.file == files[release]
        expect offset == part.start < part.end <= part.file.size
        (release, offset) = if part.end == part.file.size {
          (release + 1, 0)
        } else {
          (release, Int(part.end))
        }
      }
    }
  }

  expect release == files.size and offset == 0
}

test "cores that race to the same chunks agree, in whatever order they run" {
  set_time_limit(120s)
  shared = noise(14, 14_000)
  releases: List<List<u8>> = [shared, concat([noise(15, 3000), shared]), shared, noise(16, 100)]
  simulate(only: [], () => check_against_plain(releases, job_size: 6000))
}

test "a release that changes between its parts is refused" {
  Fs.files["samples/a"] = noise(12, 5000)
  entries = [Entry { release: "a", downloads: 1 }]
  files = survey("samples", entries)
  Fs.files["samples/a"] = noise(12, each(4999, 5001))
  expect scan("samples", entries, files, Tuning {
    job_size: 3000,
    uses_lanes: false,
  }) fails io.Error { reason: :changed, .. }
}

test "of several releases that can't be read, the first is named" {
  entries = ["b", "../c", "a"].map(release => Entry { release, downloads: 1 })
  expect scanned(entries, job_size: 1) fails io.Error { path: "samples/b", .. }
}

test "a release's last chunk isn't taken for a whole one where more follows it" {
  content = noise(5, 30_000)
  first = chunker.first_chunk_size(content)
  end = each(100, 600, 2048, first - 1, first, first + 1)
  check_against_plain([copy content[..end], content, copy content[..end], content])
}

test "chunks that differ only in the middle, or only in size, are told apart" {
  content = noise(6, 30_000)
  var edited = copy content
  edited[1000] ^= 1
  zeros = [1, 2, 600, 65_536, 65_537, 140_000].map(size => List.filled(size, u8(0)))
  check_against_plain([content, edited, content] + zeros)
}

// It replaces some bytes of the last version with others, or with a run of zeros.
data Edit { at: u16, removed: u8, added: u8, is_blank: Bool }

test "generated versions get the plain scan's chunks" (seed: u8, edits: [Edit; 4], job_size: u16) {
  var versions: List<List<u8>> = [noise(seed, 30_000)]
  for at, change in edits {
    last = versions[at]
    start = change.at % last.size
    added = if change.is_blank {
      List.filled(40 * Int(change.added), u8(0))
    } else {
      noise(at, change.added)
    }

    versions.push(concat([last[..start], added, last[min(start + change.removed, last.size)..]]))
  }

  check_against_plain(versions, 5000 + Int(job_size))
}

test "shared content is found at any offset, and its weight is the sum of the downloads" {
  library = noise(2, 200_000)
  Fs.files["samples/a"] = concat([library, noise(3, 30_000)])
  Fs.files["samples/nested/b"] = concat([noise(4, 12_345), library])

  catalog =
    scanned([Entry { release: "a", downloads: 700 }, Entry { release: "nested/b", downloads: 50 }])

  expect Set.of(weights_of(catalog)) == Set.of([700, 750, 50])
  expect catalog.stored_bytes() < 242_345 + 30_000
}

test "a release has to be a file in the folder" {
  Fs.files["samples/nested/b"] = []
  name = each("../secret", "/etc/passwd", "./b", "")
  expect scanned([Entry { release: name, downloads: 1 }]) fails NameOutsideFolder { .. }
  expect scanned([Entry { release: "gone", downloads: 1 }]) fails io.Error { reason: :missing, .. }
  expect scanned([Entry { release: "nested", downloads: 1 }]) fails io.Error {
    reason: :is_folder,
    ..,
  }
}
