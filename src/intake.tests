import system { FakeDisk }
import ./fixtures { noise }
import ./manifest { Entry }
import ./plan { Plan }
import ./roster { Roster }
import ./scanning { Scanned, Tuning }

with Fs, Disk, FileInfo, FileControl = FakeDisk.new()

// Scans the releases as `plan` does.
fn contents_for(releases: [List<u8>]) -> Contents {
  entries = List.filled_by(releases.size, at => Entry { release: "r{at}", downloads: 1 })
  for at, content in releases { Fs.files["in/r{at}"] = content }
  files = scanning.survey("in", entries)
  Scanned { catalog, digests, .. } = scanning.scan("in", entries, files, Tuning.for_sample(files))
  Contents { plan: Plan.new(catalog, 1, 0), roster: Roster.new([], []), digests }
}

fn file_with(content: [u8]) -> io.File {
  io.save("file", content)
  io.open("file")
}

test "each chunk is kept once, and the recipes put the releases together again" {
  shared = noise(1, 100_000)
  releases: List<List<u8>> = [
    shared + noise(2, 2 * block_size) + shared,
    [],
    List.filled(300_000, u8(0)),
    noise(3, 999) + shared,
  ]

  contents = contents_for(releases)
  intake = Intake.new(contents)
  var kept = List<List<u8>>()
  for release, content in releases {
    recipe = intake.read(release, file_with(content), (position, chunk) => {
      expect position == kept.size
      kept.push(copy chunk)
    })

    expect recipe.flat_map(position => copy kept[position]) == content
  }

  expect kept.size == contents.plan.catalog.chunks.size
}

test "a release is refused for a changed chunk, a missing one or another release's" {
  (first, second) = (noise(1, 100_000), noise(2, 100_000))
  head = first[..chunker.first_chunk_size(first)]
  contents = contents_for([first, second, first])
  var changed = copy second
  changed[50_000] ^= 1

  wrong: List<List<u8>> = [changed, second[chunker.first_chunk_size(second)..], [], head + second]
  file = file_with(wrong[each(0..wrong.size)])
  expect Intake.new(contents).read(1, file, (_, _) => {}) fails OtherChunks { release: 1 }
}
