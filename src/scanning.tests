import random
import system { FakeDisk }

with Fs, Disk, FileInfo, FileControl = FakeDisk.new()

fn noise(seed: Int, size: Size) -> List<u8> {
  var rng = random.new(seed)
  rng.bytes(size)
}

test "reading in blocks gives the chunks of the whole file" {
  set_time_limit(120s)
  content = noise(1, each(0, 1, block_size, block_size + 1, 2 * block_size + 12_345))
  Fs.files["samples/a"] = content

  var expected = List<Piece>()
  expect add_pieces(edit expected, content, is_last: true) == content.size
  expect read_pieces("samples", "a") == expected
}

test "shared content is found at any offset, and its weight is the sum of the downloads" {
  library = noise(2, 200_000)
  Fs.files["samples/a"] = concat([library, noise(3, 30_000)])
  Fs.files["samples/nested/b"] = concat([noise(4, 12_345), library])

  catalog = scan("samples", [
    Entry { release: "a", downloads: 700 },
    Entry { release: "nested/b", downloads: 50 },
  ])

  expect catalog.releases.map(release => release.size) == [230_000, 212_345]
  expect Set.of(catalog.weights()) == Set.of([700, 750, 50])
  expect catalog.stored_bytes() < 242_345 + 30_000
}

test "a release has to be a file in the folder" {
  Fs.files["samples/nested/b"] = []
  name = each("../secret", "/etc/passwd", "./b", "")
  expect scan("samples", [Entry { release: name, downloads: 1 }]) fails NameOutsideFolder { .. }
  expect read_pieces("samples", "gone") fails io.Error { reason: :missing, .. }
  expect read_pieces("samples", "nested") fails io.Error { reason: :is_folder, .. }
}
