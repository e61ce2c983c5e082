// What the commands print.
import parallel
import unicode
import ./catalog { Catalog, Downloads, Release }
import ./hasher { Digest }
import ./layout
import ./plan { Plan }

// The sample, the spending and a row for each class, strongest first.
pub fn summary(plan: Plan) -> Text {
  releases = plan.catalog.releases
  classes = plan.layout.classes
  parity = classes.sum(class => class.parity())
  padding = classes.sum(class => class.padding())

  totals: List<List<Text>> = [
    ["releases", releases.size.with_commas()],
    ["downloads", releases.sum(release => release.downloads).with_commas()],
    ["bytes in releases", releases.sum(release => release.size).with_commas()],
    ["distinct chunks", plan.catalog.chunks.size.with_commas()],
    ["bytes in distinct chunks", plan.catalog.stored_bytes().with_commas()],
    ["drives", plan.drives.with_commas()],
    ["budget", plan.budget.with_commas()],
    ["  parity", parity.with_commas()],
    ["  padding", padding.with_commas()],
    ["  unspent", (plan.budget - parity - padding).with_commas()],
  ]

  var rows: List<List<Text>> = [
    ["strength", "data+parity", "chunks", "lightest", "heaviest", "bytes", "parity", "padding"],
  ]

  for class in reverse classes {
    if class.bytes > 0 { rows.push(class_row(plan, class)) }
  }

  unicode.format_table(totals, [:left, :right])
    + "\n"
    + unicode.format_table(rows, List.filled(8, unicode.Align.right))
}

fn class_row(plan: Plan, class: layout.Class) -> List<Text> {
  var count = 0, lightest = Int.max_value(), heaviest = 0
  for at, strength in plan.layout.strengths {
    if strength != class.strength { continue }
    count += 1
    lightest = min(lightest, plan.catalog.weight_at(at))
    heaviest = max(heaviest, plan.catalog.weight_at(at))
  }

  numbers = [count, lightest, heaviest, class.bytes, class.parity(), class.padding()]
  ["{class.strength}", "{plan.drives - class.strength}+{class.strength}"]
    + numbers.map(number => number.with_commas())
}

// Long reports are passed on in pieces of about this size.
const piece_size = 64 * 1024

// The rows of `survival` without their statuses, with the most downloaded first. Most of the work
// is in these, and they don't depend on which drives have failed.
pub type Roster { width: Size, text: List<u8>, rows: List<Row> }

data Row { release: Size, end: Size }

const downloads_title = "downloads"

pub fn Roster.new(catalog: Catalog) -> Roster {
  releases = catalog.releases
  var order = List.filled_by(releases.size, release => u32(release))
  order.sort_by_int(release => -releases[release].downloads)

  most = if order.is_empty() { 0 } else { releases[order[0]].downloads }
  width = max(downloads_title.size, most.with_commas().size)
  are_all_plain = is_plain(catalog.all_names())

  var text = List<u8>(), rows = List<Row>()
  text.reserve(catalog.all_names().size + (width + 3) * releases.size)
  rows.reserve(releases.size)
  for release in order {
    name = catalog.name(release)
    text.grow_by(width, ' ')
    write_with_commas(edit text, releases[release].downloads)
    if not name.is_empty() and (are_all_plain or is_plain(name)) {
      text.extend("  ")
      text.extend(name)
      text.push('\n')
    } else {
      text.extend(unicode.format_table([["|", name]], []).bytes[1..])
    }

    rows.push(Row { release, end: text.size })
  }

  Roster { width, text, rows }
}

// Whether a table would show this text as it is.
simd fn is_plain(text: Str) -> Bool { text.bytes.count(byte => not '!' <= byte <= '~') == 0 }

// Writes over the end of `field`.
fn write_with_commas(edit field: [u8], number: Downloads) {
  var rest = u64(number), end = field.size
  while rest >= 1000 {
    field[end - 4..end].copy_from(groups[Int(rest % 1000)])
    (rest, end) = (rest / 1000, end - 4)
  }

  digits = 1 + Int(rest >= 10) + Int(rest >= 100)
  for back in 1..=digits { field[end - back] = groups[Int(rest)][4 - back] }
}

// From ",000" to ",999".
const groups: List<[u8; 4]> = List.filled_by(1000, n => {
  [',', '0' + u8(n / 100), '0' + u8(n / 10 % 10), '0' + u8(n % 10)]
})

// The totals, and then the broken releases and the survivors, each with the most downloaded
// first.
pub fn survival<E>(releases: [Release], roster: Roster, survives: [Bool], add: fn([u8]) fails E) {
  var survivors = 0, downloads = 0, lost_downloads = 0
  for at, release in releases {
    survivors += Int(survives[at])
    downloads += release.downloads
    lost_downloads += if survives[at] { 0 } else { release.downloads }
  }

  status_width = if survivors > 0 { "survives  ".size } else { "broken  ".size }
  var piece = concat([
    "surviving releases: {survivors.with_commas()} of {releases.size.with_commas()}\n",
    "broken downloads: {lost_downloads.with_commas()} of {downloads.with_commas()}\n\n",
    "{"status".pad_end(status_width)}{downloads_title.pad_start(roster.width)}  release\n",
  ])

  for does_survive in [false, true] {
    status = (if does_survive { "survives" } else { "broken" }).pad_end(status_width)
    var start = 0
    for row in roster.rows {
      if survives[row.release] == does_survive {
        piece.extend(status)
        piece.extend(roster.text[start..row.end])
        if piece.size >= piece_size {
          add(piece)
          piece.clear()
        }
      }

      start = row.end
    }
  }

  add(piece)
}

// There can be millions of rows, so the cores make this many pieces at a time.
const pieces_at_once = 32
const rows_in_piece = 512

pub fn list_chunks<E>(plan: Plan, digests: [Digest], add: fn([u8]) fails E) {
  list_sizes = plan.catalog.list_sizes()
  order = plan.catalog.heaviest_first()

  add("sha256,bytes,releases,weight,strength,drive\n")
  for batch in order.chunks(pieces_at_once * rows_in_piece) {
    pieces = batch.chunks(rows_in_piece).list()
    for piece in parallel.map(
      pieces,
      positions => chunk_rows(plan, digests, list_sizes, positions),
    ) {
      add(piece)
    }
  }
}

simd fn chunk_rows(plan: Plan, digests: [Digest], list_sizes: [Int], positions: [u32]) -> List<u8> {
  for at in positions { digests.prefetch(at) }

  var rows = List<u8>()
  rows.reserve(100 * positions.size)
  for at in positions {
    var hex = [u8(0); 64]
    for place, byte in digests[at] {
      hex[2 * place] = hex_digit(byte >> 4)
      hex[2 * place + 1] = hex_digit(byte & 15)
    }

    rows.extend(hex)
    chunk = plan.catalog.chunks[at]
    numbers: [Int; 5] = [
      chunk.size,
      list_sizes[chunk.dependents],
      plan.catalog.weight_at(at),
      plan.layout.strengths[at],
      plan.layout.drives[at],
    ]

    for number in numbers {
      rows.push(',')
      rows.extend_number(number, 10)
    }

    rows.push('\n')
  }

  rows
}

inline fn hex_digit(value: u8) -> u8 {
  require value < 16

  if value < 10 { '0' + value } else { 'a' - 10 + value }
}
