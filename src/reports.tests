import codec
import random
import ./catalog { Builder, Piece }
import ./samples { placements_of }

// This leaves the widths and the unprintable characters to the library's table.
fn plain_survival(releases: [(Text, Downloads, Bool)]) -> Text {
  var rows: List<List<Text>> = [["status", "downloads", "release"]], lost_downloads = 0
  for (name, downloads, survives) in releases.sorted_by(release => (release.2, -release.1)) {
    if not survives { lost_downloads += downloads }
    rows.push([if survives { "survives" } else { "broken" }, downloads.with_commas(), name])
  }

  survivors = releases.count(release => release.2)
  downloads = releases.sum(release => Int(release.1))
  "surviving releases: {survivors.with_commas()} of {releases.size.with_commas()}\n"
    + "broken downloads: {lost_downloads.with_commas()} of {downloads.with_commas()}\n\n"
    + unicode.format_table(rows, [:left, :right, :left])
}

fn check_survival(releases: [(Text, Downloads, Bool)]) {
  downloads: List<Downloads> = releases.map(release => release.1)
  roster = Roster.new(releases.map(release => release.0[..]), downloads)

  var printed = List<u8>()
  _ = survival(
    roster,
    downloads,
    releases.map(release => release.2),
    piece => printed.extend(piece),
  )
  expect printed.utf8() == plain_survival(releases)
}

test "generated releases get the plain table" (rows: List<(Text, u32, Bool)>) {
  check_survival(rows.map(row => (copy row.0, Int(row.1), row.2)))
}

test "so do odd names, and numbers of every length" {
  name =
    each("a", "", " ", "a b ", "\t", "a\u{1b}[2J", "\u{7f}", "é", "日本", "\u{200e}", "\u{202e}x")
  downloads = each(0, 9, 10, 999, 1000, 9_999_999, 10_000_000, 100_200_300, Int.max_value() - 5)
  check_survival([("plain", 5, false), (name, downloads, each(true, false))])
}

test "so does a report of several pieces" {
  set_time_limit(120s)
  check_survival(
    List.filled_by(2500, at => ("release-{at}".repeat(4), at * at % 1200, at % 3 == 0))
  )
}

test "a listing of several pieces is the plain one" {
  set_time_limit(120s)
  var builder = Builder.new(), rng = random.new(1)
  for release in 0..3 {
    pieces = List.filled_by(900, at => Piece { id: u32(800 * release + at), size: 1 + 71 * at })
    builder.add_release(70.pow(release), pieces)
  }

  plan =
    Plan.restore(builder.finish().0, 12, 1 << 30, layout.Policy { floor: 1 }) else panic("it fits")
  placements = placements_of(plan)
  digests = placements.map(_ => {
    var digest = [u8(0); 32]
    digest.copy_from(rng.bytes(32))
    digest
  })

  var expected = "sha256,bytes,releases,weight,strength,drive\n", printed = List<u8>()
  for at in List.filled_by(placements.size, at => at).sorted_by(at => -placements[at].weight) {
    chunk = placements[at]
    releases = if chunk.weight is 71 | 4970 { 2 } else { 1 }
    expected.add(
      "{codec.hex(digests[at])},{chunk.size},{releases},{chunk.weight},1,{chunk.drive}\n"
    )
  }

  list_chunks(
    plan,
    Digests.filled_by(digests.size, at => digests[at]),
    piece => printed.extend(piece),
  )
  expect printed.utf8() == expected
}
