import codec
import random
import server/scenarios { CommandResult, run_command }
import ./catalog { Builder, Piece }
import ./commands { five_releases, plan_with, with_releases }
import ./samples { placements_of }

test "plan spends the budget on the heaviest chunks" with scenarios {
  summary = """
    releases                      5
    downloads                 1,803
    bytes in releases            50
    distinct chunks               4
    bytes in distinct chunks     40
    drives                        3
    budget                       12
      parity                     10
      padding                     0
      unspent                     2

    strength  data+parity  chunks  lightest  heaviest  bytes  parity  padding
           1          2+1       2       700     1,100     20      10        0
           0          3+0       2         0         3     20       0        0

    """

  with_releases(five_releases, () => {
    expect plan_with("--drives 3 --budget 12") == CommandResult { stdout: summary }
    expect plan_with("--drives 3 --budget 30%") == CommandResult { stdout: summary }
  })
}

test "chunks lists the heaviest first" with scenarios {
  listing = """
    sha256,bytes,releases,weight,strength,drive
    84d89877f0d4041efb6bf91a16f0248f2fd573e6af05c19f96bedb9f882f7882,10,2,1100,1,0
    72399361da6a7754fec986dca5b7cbaf1c810a28ded4abaf56b2106d06cb78b0,10,1,700,1,1
    261305762671a58cae5b74990bcfc236c2336fb04a0fbac626166d9491d2884c,10,1,3,0,0
    e683456c3fca63fe2cc7655a7f574e8b22a1ec23d98a55495cfbe8e7c6adfa15,10,1,0,0,2

    """

  with_releases(five_releases, () => {
    expect plan_with("--drives 3 --budget 12").exit_code == 0
    expect run_command("chunks p") == CommandResult { stdout: listing }
  })
}

test "survivors lists what's broken first" with scenarios {
  report = """
    surviving releases: 1 of 5
    broken downloads: 1,103 of 1,803

    status    downloads  release
    broken          600  app-1
    broken          500  app-2
    broken            3  toy
    broken            0  old
    survives        700  cli

    """

  with_releases(five_releases, () => {
    expect plan_with("--drives 3 --budget 12").exit_code == 0
    expect run_command("survivors p").stdout.starts_with("surviving releases: 5 of 5\n")

    // Drive 0 has app, which parity saves, and toy. With drive 2 goes that parity, and old.
    expect run_command("survivors p 0").stdout.contains("broken downloads: 3 of")
    expect run_command("survivors p 0 0") == run_command("survivors p 0")
    expect run_command("survivors p 2 0") == CommandResult { stdout: report }
  })
}

// This leaves the widths and the unprintable characters to the library's table.
fn plain_survival(releases: [(Text, Downloads, Bool)]) -> Text {
  var rows: List<List<Text>> = [["status", "downloads", "release"]], lost_downloads = 0
  for (name, downloads, survives) in releases.sorted_by(release => (release.2, -release.1)) {
    if not survives { lost_downloads += downloads }
    rows.push([if survives { "survives" } else { "broken" }, downloads.with_commas(), name])
  }

  survivors = releases.count(release => release.2)
  downloads = releases.sum(release => Int(release.1))
  "surviving releases: {survivors.with_commas()} of {releases.size.with_commas()}\n"
    + "broken downloads: {lost_downloads.with_commas()} of {downloads.with_commas()}\n\n"
    + unicode.format_table(rows, [:left, :right, :left])
}

fn check_survival(releases: [(Text, Downloads, Bool)]) {
  downloads: List<Downloads> = releases.map(release => release.1)
  roster = Roster.new(releases.map(release => release.0[..]), downloads)

  var printed = List<u8>()
  _ = survival(
    roster,
    downloads,
    releases.map(release => release.2),
    piece => printed.extend(piece),
  )
  expect printed.utf8() == plain_survival(releases)
}

test "generated releases get the plain table" (rows: List<(Text, u32, Bool)>) {
  check_survival(rows.map(row => (copy row.0, Int(row.1), row.2)))
}

test "so do odd names, and numbers of every length" {
  name =
    each("a", "", " ", "a b ", "\t", "a\u{1b}[2J", "\u{7f}", "é", "日本", "\u{200e}", "\u{202e}x")
  downloads = each(0, 9, 10, 999, 1000, 9_999_999, 10_000_000, 100_200_300, Int.max_value() - 5)
  check_survival([("plain", 5, false), (name, downloads, each(true, false))])
}

test "so does a report of several pieces" {
  set_time_limit(120s)
  check_survival(
    List.filled_by(2500, at => ("release-{at}".repeat(4), at * at % 1200, at % 3 == 0))
  )
}

test "a listing of several pieces is the plain one" {
  set_time_limit(120s)
  var builder = Builder.new(), rng = random.new(1)
  for release in 0..3 {
    pieces = List.filled_by(900, at => Piece { id: u32(800 * release + at), size: 1 + 71 * at })
    builder.add_release(70.pow(release), pieces)
  }

  plan =
    Plan.restore(builder.finish().0, 12, 1 << 30, layout.Policy { floor: 1 }) else panic("it fits")
  placements = placements_of(plan)
  digests = placements.map(_ => {
    var digest = [u8(0); 32]
    digest.copy_from(rng.bytes(32))
    digest
  })

  var expected = "sha256,bytes,releases,weight,strength,drive\n", printed = List<u8>()
  for at in List.filled_by(placements.size, at => at).sorted_by(at => -placements[at].weight) {
    chunk = placements[at]
    releases = if chunk.weight is 71 | 4970 { 2 } else { 1 }
    expected.add(
      "{codec.hex(digests[at])},{chunk.size},{releases},{chunk.weight},1,{chunk.drive}\n"
    )
  }

  list_chunks(
    plan,
    Digests.filled_by(digests.size, at => digests[at]),
    piece => printed.extend(piece),
  )
  expect printed.utf8() == expected
}
