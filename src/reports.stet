// What the commands print.
import codec
import unicode
import ./catalog { Catalog }
import ./hasher { Digest }
import ./layout
import ./plan { Plan }

// The sample, the spending and a row for each class, strongest first.
pub fn summary(plan: Plan) -> Text {
  releases = plan.catalog.releases
  classes = plan.layout.classes
  parity = classes.sum(class => class.parity())
  padding = classes.sum(class => class.padding())

  totals: List<List<Text>> = [
    ["releases", releases.size.with_commas()],
    ["downloads", releases.sum(release => release.downloads).with_commas()],
    ["bytes in releases", releases.sum(release => release.size).with_commas()],
    ["distinct chunks", plan.catalog.chunks.size.with_commas()],
    ["bytes in distinct chunks", plan.catalog.stored_bytes().with_commas()],
    ["drives", plan.drives.with_commas()],
    ["budget", plan.budget.with_commas()],
    ["  parity", parity.with_commas()],
    ["  padding", padding.with_commas()],
    ["  unspent", (plan.budget - parity - padding).with_commas()],
  ]

  var rows: List<List<Text>> = [
    ["strength", "data+parity", "chunks", "lightest", "heaviest", "bytes", "parity", "padding"],
  ]

  for class in reverse classes {
    if class.bytes > 0 { rows.push(class_row(plan, class)) }
  }

  unicode.format_table(totals, [:left, :right])
    + "\n"
    + unicode.format_table(rows, List.filled(8, unicode.Align.right))
}

fn class_row(plan: Plan, class: layout.Class) -> List<Text> {
  var count = 0, lightest = Int.max_value(), heaviest = 0
  for at, strength in plan.layout.strengths {
    if strength != class.strength { continue }
    count += 1
    lightest = min(lightest, plan.catalog.weight_at(at))
    heaviest = max(heaviest, plan.catalog.weight_at(at))
  }

  numbers = [count, lightest, heaviest, class.bytes, class.parity(), class.padding()]
  ["{class.strength}", "{plan.drives - class.strength}+{class.strength}"]
    + numbers.map(number => number.with_commas())
}

// The totals, and then the broken releases and the survivors, each with the most downloaded
// first.
pub fn survival(catalog: Catalog, survives: [Bool]) -> Text {
  releases = catalog.releases
  var order = List.filled_by(releases.size, at => at)
  order.sort_by(at => (survives[at], -releases[at].downloads))

  var rows: List<List<Text>> = [["status", "downloads", "release"]], lost_downloads = 0
  for at in order {
    release = releases[at]
    if not survives[at] { lost_downloads += release.downloads }
    status = if survives[at] { "survives" } else { "broken" }
    rows.push([status, release.downloads.with_commas(), catalog.name(at)])
  }

  survivors = survives.count(does_survive => does_survive)
  downloads = releases.sum(release => release.downloads)
  "surviving releases: {survivors.with_commas()} of {releases.size.with_commas()}\n"
    + "broken downloads: {lost_downloads.with_commas()} of {downloads.with_commas()}\n\n"
    + unicode.format_table(rows, [:left, :right, :left])
}

// There can be millions of rows, so each is passed on as it's made.
pub fn list_chunks<E>(plan: Plan, digests: [Digest], add: fn([u8]) fails E) {
  list_sizes = plan.catalog.list_sizes()

  add("sha256,bytes,releases,weight,strength,drive\n")
  for at in plan.catalog.heaviest_first() {
    chunk = plan.catalog.chunks[at]
    counts = "{chunk.size},{list_sizes[chunk.dependents]},{plan.catalog.weight_at(at)}"
    add("{codec.hex(digests[at])},{counts},{plan.layout.strengths[at]},{plan.layout.drives[at]}\n")
  }
}
