// What `survivors` prints.
part of reports

// Long reports are passed on in pieces of about this size.
const piece_size = 64 * 1024

const downloads_title = "downloads"

// What the survival report says first.
data Tally { releases: Size, survivors: Int, downloads: Int, lost: Int, most: Int }

fn Tally.of(downloads: [Downloads], survives: [Bool]) -> Tally {
  require survives.size == downloads.size
  claim result.releases == downloads.size and result.survivors == survives.count(does => does)
  claim result.downloads == downloads.sum()
  claim result.lost == range_list(0, downloads.size)
    .sum(release => if survives[release] { 0 } else { downloads[release] })

  var survivors = 0, total = 0, lost = 0, most = 0
  for release, count in downloads {
    survivors += Int(survives[release])
    total += count
    lost += count * Int(not survives[release])
    most = max(most, count)
  }

  Tally { releases: downloads.size, survivors, downloads: total, lost, most }
}

// The widths of the first two columns. The first includes the gap after it.
data Widths { status: Size, downloads: Size }

fn Tally.widths(self) -> Widths {
  Widths {
    status: if @survivors > 0 { "survives  ".size } else { "broken  ".size },
    downloads: max(downloads_title.size, @most.with_commas().size),
  }
}

fn Tally.heading(self) -> List<u8> {
  widths = @widths()
  concat([
    "surviving releases: {@survivors.with_commas()} of {@releases.with_commas()}\n",
    "broken downloads: {@lost.with_commas()} of {@downloads.with_commas()}\n\n",
    "{"status".pad_end(widths.status)}{downloads_title.pad_start(widths.downloads)}  release\n",
  ])
}

// The line of each release on the roster's first `end` rows that has this status.
spec fn lines(
  roster: Roster,
  downloads: [Downloads],
  survives: [Bool],
  widths: Widths,
  does_survive: Bool,
  end: Int,
) -> [u8] {
  if not 0 < end <= roster.rows.size { return [] }
  earlier = lines(roster, downloads, survives, widths, does_survive, end - 1)
  release = roster.rows[end - 1].release
  if survives.get(release) != does_survive { return earlier }

  name = name_on(roster.rows, roster.names.bytes, end - 1)
  earlier
    + line(status_cell(does_survive, widths), downloads.get(release) else 0, widths.downloads, name)
}

spec fn status_cell(survives: Bool, widths: Widths) -> [u8] {
  (if survives { "survives".bytes } else { "broken".bytes }).pad_end(widths.status, ' ')
}

spec fn line(status: [u8], downloads: Int, width: Int, name: [u8]) -> [u8] {
  opaque

  number = in_groups(downloads)
  is_shown_as_is = name.size > 0 and every byte in name { '!' <= byte <= '~' }
  ending = if is_shown_as_is {
    "  ".bytes + name + "\n".bytes
  } else {
    escaped_ending(name) else []
  }

  status + repeated_byte(' ', width - number.size) + number + ending
}

// The totals, and then the broken releases and the survivors, each with the most downloaded
// first. For proofs, it returns all that it passed to `add`.
pub fn survival<E>(
  roster: Roster,
  downloads: [Downloads],
  survives: [Bool],
  add: fn([u8]) fails E,
) -> ProofOnly<List<u8>> {
  claim if succeeds and Tally.of(downloads, survives) returns counted {
    result
      == counted.heading()
        + lines(roster, downloads, survives, counted.widths(), false, roster.rows.size)
        + lines(roster, downloads, survives, counted.widths(), true, roster.rows.size)
  }

  tally = Tally.of(downloads, survives)
  var output = Output { piece: tally.heading() }
  output.add_lines(roster, downloads, survives, tally.widths(), false, add)
  output.add_lines(roster, downloads, survives, tally.widths(), true, add)
  output.pass_on(add)
  output.passed
}

type Output { piece: List<u8>, passed: ProofOnly<List<u8>> = proof_only([]) }

spec fn Output.all(self) -> [u8] { @passed + @piece }

fn Output.pass_on<E>(edit self, add: fn([u8]) fails E) {
  claim if succeeds { @passed == (old self).all() and @piece.is_empty() }

  add(@piece)
  @passed = proof_only(@passed + @piece)
  @piece.clear()
}

fn Output.add_lines<E>(
  edit self,
  roster: Roster,
  downloads: [Downloads],
  survives: [Bool],
  widths: Widths,
  does_survive: Bool,
  add: fn([u8]) fails E,
) {
  claim if succeeds {
    @all()
      == (old self).all()
        + lines(roster, downloads, survives, widths, does_survive, roster.rows.size)
  }

  status = (if does_survive { "survives" } else { "broken" }).pad_end(widths.status)
  blank_line = concat([status.bytes[..], List.filled(widths.downloads + 2, u8(' '))])
  are_all_plain = is_plain(roster.names)

  var name_end = 0
  for at, row in roster.rows {
    invariant name_end == name_start(roster.rows, at)
    invariant @all()
      == (old self).all() + lines(roster, downloads, survives, widths, does_survive, at)

    name_end += row.name_size
    if survives[row.release] != does_survive { continue }

    name = roster.names[name_end - row.name_size..name_end]
    add_line(
      edit @piece,
      blank_line,
      downloads[row.release],
      widths.downloads,
      name,
      are_all_plain,
      proof_only(status_cell(does_survive, widths)),
    )
    if @piece.size >= piece_size { @pass_on(add) }
  }
}

inline fn add_line(
  edit piece: List<u8>,
  blank_line: [u8],
  downloads: Downloads,
  width: Size,
  name: Str,
  is_known_plain: Bool,
  status: ProofOnly<List<u8>>,
) {
  proved require blank_line == status + repeated_byte(' ', width + 2)
  proved require if is_known_plain {
    every byte in name.bytes { '!' <= byte <= '~' }
  }

  claim piece == old piece + line(status, downloads, width, name.bytes)

  piece.extend(blank_line)
  end = piece.size - 2
  write_with_commas(edit piece[end - width..end], downloads)
  if not name.is_empty() and (is_known_plain or is_plain(name)) {
    piece.extend(name)
    piece.push('\n')
  } else {
    piece.truncate(end)
    piece.extend(escaped_ending(name) else panic("it's text"))
  }
}

// The rest of a line from its name on, as the library's table shows it.
fn escaped_ending(name: [u8]) -> List<u8>? {
  copy unicode.format_table([["|", try name.utf8()]], []).bytes[1..]
}

// Whether a table would show this text as it is.
simd fn is_plain(text: Str) -> Bool {
  claim result == every byte in text.bytes { '!' <= byte <= '~' }

  text.bytes.count(byte => not '!' <= byte <= '~') == 0
}

// A number in decimal, with a comma before each group of three digits but the first.
spec fn in_groups(number: Int) -> [u8] {
  claim result.size > 0

  if number < 10 { return [digit(number)] }
  if number < 100 { return [digit(number / 10), digit(number)] }
  three = [digit(number / 100), digit(number / 10), digit(number)]
  if number < 1000 { three } else { in_groups(number / 1000) + [','] + three }
}

spec fn digit(number: Int) -> u8 { u8('0' + number.floor_mod(10)) }

// Writes over the end of `field`.
fn write_with_commas(edit field: [u8], number: Downloads) {
  claim in_groups(number).size <= field.size
    and field == (old field)[..field.size - in_groups(number).size] + in_groups(number)

  var rest = u64(number), end = field.size
  while rest >= 1000 {
    invariant in_groups(number) == in_groups(rest) + field[end..]

    field[end - 4..end].copy_from(groups.texts[Int(rest % 1000)])
    (rest, end) = (rest / 1000, end - 4)
  }

  digits = 1 + Int(rest >= 10) + Int(rest >= 100)
  for back in 1..=digits { field[end - back] = groups.texts[Int(rest)][4 - back] }
}

// From ",000" to ",999".
type Groups { texts: List<[u8; 4]> }
  claim @texts.size == 1000 and every n, text in @texts {
    text[0] == ','
      and text[1] == digit(n / 100)
      and text[2] == digit(n / 10)
      and text[3] == digit(n)
  }

const groups = Groups {
  texts: List.filled_by(1000, n => [
    ',',
    '0' + u8(n / 100),
    '0' + u8(n / 10 % 10),
    '0' + u8(n % 10),
  ]),
}
