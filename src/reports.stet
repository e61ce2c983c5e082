// What the commands print.
part survival_report

import parallel
import unicode
import ./catalog { Downloads }
import ./digests { Digests }
import ./layout
import ./plan { Plan }
import ./roster { Roster, name_on, name_start }

// The sample, the spending and a row for each class, strongest first.
pub fn summary(plan: Plan, release_bytes: Size) -> Text {
  downloads = plan.catalog.downloads
  classes = plan.layout.classes(plan.catalog, plan.drives)
  parity = classes.sum(class => class.parity())
  padding = classes.sum(class => class.padding())

  totals: List<List<Text>> = [
    ["releases", downloads.size.with_commas()],
    ["downloads", downloads.sum().with_commas()],
    ["bytes in releases", release_bytes.with_commas()],
    ["distinct chunks", plan.catalog.chunks.size.with_commas()],
    ["bytes in distinct chunks", plan.catalog.stored_bytes().with_commas()],
    ["drives", plan.drives.with_commas()],
    ["budget", plan.budget.with_commas()],
    ["  parity", parity.with_commas()],
    ["  padding", padding.with_commas()],
    ["  unspent", (plan.budget - parity - padding).with_commas()],
  ]

  var rows: List<List<Text>> = [
    ["strength", "data+parity", "chunks", "lightest", "heaviest", "bytes", "parity", "padding"],
  ]

  for class in reverse classes {
    if class.bytes > 0 { rows.push(class_row(plan, class)) }
  }

  unicode.format_table(totals, [:left, :right])
    + "\n"
    + unicode.format_table(rows, List.filled(8, unicode.Align.right))
}

fn class_row(plan: Plan, class: layout.Class) -> List<Text> {
  var count = 0, lightest = Int.max_value(), heaviest = 0
  for at, strength in plan.layout.strengths {
    if strength != class.strength { continue }
    count += 1
    lightest = min(lightest, plan.catalog.weight_at(at))
    heaviest = max(heaviest, plan.catalog.weight_at(at))
  }

  numbers = [count, lightest, heaviest, class.bytes, class.parity(), class.padding()]
  ["{class.strength}", "{plan.drives - class.strength}+{class.strength}"]
    + numbers.map(number => number.with_commas())
}

pub fn stored(releases: Size, bytes: Int) -> Text {
  "releases stored: {releases.with_commas()}\nbytes on drives: {bytes.with_commas()}\n"
}

// There can be millions of rows, so the cores make this many pieces at a time.
const pieces_at_once = 32
const rows_in_piece = 512

pub fn list_chunks<E>(plan: Plan, digests: Digests, add: fn([u8]) fails E) {
  list_sizes = plan.catalog.list_sizes()
  order = plan.catalog.heaviest_first()

  add("sha256,bytes,releases,weight,strength,drive\n")
  for batch in order.chunks(pieces_at_once * rows_in_piece) {
    pieces = batch.chunks(rows_in_piece).list()
    for piece in parallel.map(
      pieces,
      positions => chunk_rows(plan, digests, list_sizes, positions),
    ) {
      add(piece)
    }
  }
}

simd fn chunk_rows(plan: Plan, digests: Digests, list_sizes: [Int], positions: [u32]) -> List<u8> {
  for at in positions { digests.prefetch(at) }

  var rows = List<u8>()
  rows.reserve(100 * positions.size)
  for at in positions {
    var hex = [u8(0); 64]
    for place, byte in digests.at(at) {
      hex[2 * place] = hex_digit(byte >> 4)
      hex[2 * place + 1] = hex_digit(byte & 15)
    }

    rows.extend(hex)
    chunk = plan.catalog.chunks[at]
    numbers: [Int; 5] = [
      chunk.size,
      list_sizes[chunk.dependents],
      plan.catalog.weight_at(at),
      plan.layout.strengths[at],
      plan.layout.drives[at],
    ]

    for number in numbers {
      rows.push(',')
      rows.extend_number(number, 10)
    }

    rows.push('\n')
  }

  rows
}

inline fn hex_digit(value: u8) -> u8 {
  require value < 16

  if value < 10 { '0' + value } else { 'a' - 10 + value }
}
