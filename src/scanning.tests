import random
import sha256
import system { FakeDisk }
import ./chunker
import ./hasher { Digest }

with Fs, Disk, FileInfo, FileControl = FakeDisk.new()

fn noise(seed: Int, size: Size) -> List<u8> {
  var rng = random.new(seed)
  rng.bytes(size)
}

fn scanned(entries: [Entry]) -> Catalog { scan("samples", entries, survey("samples", entries)) }

data Row { digest: Digest, size: Int, weight: Int }

// Searches for every boundary and takes every SHA-256. Release n has 2^n downloads, so a chunk's
// weight says exactly which releases have it.
fn plain_rows(releases: [List<u8>]) -> List<Row> {
  var rows = Map<Digest, Row>()
  for release, content in releases {
    var at = 0
    while at < content.size {
      size = chunker.first_chunk_size(content[at..])
      digest = sha256.sha256(content[at..at + size])
      rows.get_or_insert(digest, Row { digest, size, weight: 0 }).weight |= 1 << release
      at += size
    }
  }

  rows.values()
}

fn check_against_plain(releases: [List<u8>]) {
  for at, content in releases { Fs.files["samples/r{at}"] = content }
  entries = List.filled_by(releases.size, at => Entry { release: "r{at}", downloads: 1 << at })

  catalog = scanned(entries)
  weights = catalog.weights()
  rows = List.filled_by(weights.size, at => {
    Row { digest: catalog.chunks[at].digest, size: catalog.chunks[at].size, weight: weights[at] }
  })

  expect rows == plain_rows(releases)
  expect catalog.releases.map(release => release.size) == releases.map(content => content.size)
}

test "reading in blocks gives the chunks of the whole file" {
  set_time_limit(120s)
  block = scanner.block_size
  check_against_plain([noise(1, each(0, 1, block, block + 1, 2 * block + 12_345))])
}

test "a release's last chunk isn't taken for a whole one where more follows it" {
  content = noise(5, 30_000)
  first = chunker.first_chunk_size(content)
  end = each(100, 600, 2048, first - 1, first, first + 1)
  check_against_plain([copy content[..end], content, copy content[..end], content])
}

test "chunks that differ only in the middle, or only in size, are told apart" {
  content = noise(6, 30_000)
  var edited = copy content
  edited[1000] ^= 1
  zeros = [1, 2, 600, 65_536, 65_537, 140_000].map(size => List.filled(size, u8(0)))
  check_against_plain([content, edited, content] + zeros)
}

// It replaces some bytes of the last version with others, or with a run of zeros.
data Edit { at: u16, removed: u8, added: u8, is_blank: Bool }

test "generated versions get the plain scan's chunks" (seed: u8, edits: [Edit; 4]) {
  var versions: List<List<u8>> = [noise(seed, 30_000)]
  for at, change in edits {
    last = versions[at]
    start = change.at % last.size
    added = if change.is_blank {
      List.filled(40 * Int(change.added), u8(0))
    } else {
      noise(at, change.added)
    }

    versions.push(concat([last[..start], added, last[min(start + change.removed, last.size)..]]))
  }

  check_against_plain(versions)
}

test "shared content is found at any offset, and its weight is the sum of the downloads" {
  library = noise(2, 200_000)
  Fs.files["samples/a"] = concat([library, noise(3, 30_000)])
  Fs.files["samples/nested/b"] = concat([noise(4, 12_345), library])

  catalog =
    scanned([Entry { release: "a", downloads: 700 }, Entry { release: "nested/b", downloads: 50 }])

  expect catalog.releases.map(release => release.size) == [230_000, 212_345]
  expect Set.of(catalog.weights()) == Set.of([700, 750, 50])
  expect catalog.stored_bytes() < 242_345 + 30_000
}

test "a release has to be a file in the folder" {
  Fs.files["samples/nested/b"] = []
  name = each("../secret", "/etc/passwd", "./b", "")
  expect scanned([Entry { release: name, downloads: 1 }]) fails NameOutsideFolder { .. }
  expect scanned([Entry { release: "gone", downloads: 1 }]) fails io.Error { reason: :missing, .. }
  expect scanned([Entry { release: "nested", downloads: 1 }]) fails io.Error {
    reason: :is_folder,
    ..,
  }
}
