// The releases' names, in the order that reports list them: the most downloaded first, and ties as
// in the CSV file.
import ./catalog { Downloads }
import ./references { ReleaseId }

pub data Row { release: ReleaseId, name_size: u32 }

// `names` has the rows' names end to end.
pub type Roster { pub readonly rows: List<Row>, pub readonly names: Text }
  // With as many rows as releases, this means that each release has just one.
  claim @rows.all_distinct(row => row.release) and every row in @rows { row.release < @rows.size }

pub proof fn every_release_has_a_row(roster: Roster) {
  claim every release in 0..roster.rows.size {
    any row in roster.rows { row.release == release }
  }

  pigeonhole_in_range(roster.rows, row => Int(row.release), 0, roster.rows.size)
}

pub spec fn name_start(rows: [Row], at: Int) -> Int {
  claim result >= 0

  if 0 < at <= rows.size { name_start(rows, at - 1) + rows[at - 1].name_size } else { 0 }
}

// The name on the row at this position.
pub spec fn name_on(rows: [Row], names: [u8], at: Int) -> [u8] {
  (start, end) = (name_start(rows, at), name_start(rows, at + 1))
  if start <= end <= names.size { names[start..end] } else { [] }
}

pub fn Roster.new(names: [Str], downloads: [Downloads]) -> Roster {
  require names.size == downloads.size
  claim result.rows.size == names.size
  claim every at, row in result.rows {
    name_on(result.rows, result.names.bytes, at) == names[row.release].bytes
  }

  var rows =
    List.filled_by(names.size, at => Row { release: u32(at), name_size: u32(names[at].size) })
  rows.sort_by_int(row => -downloads[row.release])

  var text = ""
  for at, row in rows {
    invariant text.size == name_start(rows, at) and every earlier in 0..at {
      name_start(rows, earlier + 1) <= text.size
        and name_on(rows, text.bytes, earlier) == names[rows[earlier].release].bytes
    }

    text.add(names[row.release])
  }

  Roster { rows, names: text }
}

// Returns none unless it has every release once and in order, with a whole name for each.
pub fn Roster.restore(take rows: List<Row>, take names: Text, downloads: [Downloads]) -> Roster? {
  claim if result is some(roster) { roster.rows == rows and roster.names == names }

  if rows.size != downloads.size { return none }

  // Rows that are strictly in order are all different, so none is missing.
  var name_end = 0, last_downloads = Int.max_value(), last_release = -1
  for row in rows {
    count = try downloads.get(row.release)
    if not ((count < last_downloads) | ((count == last_downloads) & (row.release > last_release))) {
      return none
    }

    name_end += row.name_size
    if name_end > names.size or not names.is_boundary(name_end) { return none }
    (last_downloads, last_release) = (count, row.release)
  }

  if name_end == names.size { Roster { rows, names } } else { none }
}

// Returns each release's name, in the CSV file's order.
pub fn Roster.names_by_release(self) -> List<Str> {
  var found: List<Str> = List.filled(@rows.size, ""), start = 0
  for row in @rows {
    found[row.release] = @names[start..start + row.name_size]
    start += row.name_size
  }

  found
}
