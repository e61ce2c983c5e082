// The releases' names, in the order that reports list them: the most downloaded first, and ties as
// in the CSV file.
import ./catalog { Downloads }
import ./references { ReleaseId }

pub data Row { release: ReleaseId, name_size: u32 }

// `names` has the rows' names end to end.
pub type Roster { pub readonly rows: List<Row>, pub readonly names: Text }

pub fn Roster.new(names: [Str], downloads: [Downloads]) -> Roster {
  require names.size == downloads.size

  var rows =
    List.filled_by(names.size, at => Row { release: u32(at), name_size: u32(names[at].size) })
  rows.sort_by_int(row => -downloads[row.release])

  var text = ""
  for row in rows { text.add(names[row.release]) }
  Roster { rows, names: text }
}

// Returns none unless it has every release once and in order, with a whole name for each.
pub fn Roster.restore(take rows: List<Row>, take names: Text, downloads: [Downloads]) -> Roster? {
  claim if result is some(roster) { roster.rows == rows and roster.names == names }

  if rows.size != downloads.size { return none }

  // Rows that are strictly in order are all different, so none is missing.
  var name_end = 0, last_downloads = Int.max_value(), last_release = -1
  for row in rows {
    count = try downloads.get(row.release)
    if not ((count < last_downloads) | ((count == last_downloads) & (row.release > last_release))) {
      return none
    }

    name_end += row.name_size
    if name_end > names.size or not names.is_boundary(name_end) { return none }
    (last_downloads, last_release) = (count, row.release)
  }

  if name_end == names.size { Roster { rows, names } } else { none }
}
