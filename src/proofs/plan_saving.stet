// Lemmas about saving a plan.
part of plan_file

spec fn has_header(numbers: [Int], plan: Plan, roster: Roster) -> Bool {
  numbers.size >= header_numbers
    and numbers[0] == plan.catalog.downloads.size
    and numbers[1] == roster.names.size
    and numbers[2] == plan.catalog.chunks.size
    and numbers[3] == plan.policy.bars.size
    and numbers[4] == plan.drives
    and numbers[5] == plan.budget
    and numbers[6] == plan.policy.floor
}

spec fn has_bars(numbers: [Int], bars: [Bar]) -> Bool {
  numbers.size >= header_numbers + 2 * bars.size and every at, bar in bars {
    numbers[header_numbers + 2 * at] == bar.weight
      and numbers[header_numbers + 2 * at + 1] == bar.position
  }
}

spec fn row_index(first: Int, width: Int, row: Int) -> Int {
  claim if width >= 0 and row >= 0 { result == first + row * width }

  if row <= 0 { first } else { row_index(first, width, row - 1) + width }
}

spec fn has_page_row(numbers: [Int], index: Int, page: Page) -> Bool {
  0 <= index < numbers.size - 1
    and numbers[index] == page.starts.size - 1
    and numbers[index + 1] == page.spans.size
}

spec fn are_numbers_of(numbers: [Int], plan: Plan, roster: Roster, parts: [Page]) -> Bool {
  first = header_numbers + 2 * plan.policy.bars.size
  rows = first + plan.catalog.downloads.size
  width = 2 + plan.policy.floor + plan.policy.bars.size + 1
  has_header(numbers, plan, roster)
    and has_bars(numbers, plan.policy.bars)
    and numbers.size == row_index(rows, width, parts.size)
    and numbers.size >= rows
    and (every release, count in plan.catalog.downloads { numbers[first + release] == count })
    and every number, page in parts { has_page_row(numbers, row_index(rows, width, number), page) }
}

spec fn is_front(section: [u8], numbers: [Int]) -> Bool {
  section.size == heading.size + 8 * numbers.size
    and section.starts_with(heading)
    and every index, number in numbers {
      section.load_le64(heading.size + 8 * index) == number and number <= Int.max_value()
    }
}

spec fn has_rows(bytes: [u8], rows: [Row]) -> Bool {
  every at, row in rows {
    format.word_at(bytes, 8 * at) == row.release
      and format.word_at(bytes, 8 * at + 4) == row.name_size
  }
}

spec fn is_roster(section: [u8], roster: Roster) -> Bool {
  section.size == 8 * roster.rows.size + roster.names.size
    and has_rows(section, roster.rows)
    and section[8 * roster.rows.size..] == roster.names.bytes
}

spec fn has_chunks(bytes: [u8], chunks: [Chunk]) -> Bool {
  every at, chunk in chunks {
    format.word_at(bytes, 4 * at) == chunk.size - 1 + 65_536 * chunk.dependents
  }
}

spec fn has_lists(bytes: [u8], starts: [Size]) -> Bool {
  every list in 0..starts.size - 1 {
    format.word_at(bytes, 4 * list) == starts[list + 1] - starts[list]
  }
}

spec fn has_spans(bytes: [u8], spans: [Span]) -> Bool {
  every at, span in spans {
    format.word_at(bytes, 8 * at) == span.first and format.word_at(bytes, 8 * at + 4) == span.last
  }
}

spec fn is_page(section: [u8], page: Page) -> Bool {
  (chunks, lists, spans) = (page.chunks.size, page.starts.size - 1, page.spans.size)
  section.size == (4 + digest_size) * chunks + 4 * lists + 8 * spans
    and format.decoded_page(section, chunks, lists, spans) == page.listed()
}

proof fn section_has_page(
  section: [u8],
  page: Page,
  chunk_rows: [u8],
  list_rows: [u8],
  span_rows: [u8],
) {
  spec chunks = page.chunks.size
  spec lists = page.starts.size - 1
  spec spans = page.spans.size

  require page.is_sound(), section.size == (4 + digest_size) * chunks + 4 * lists + 8 * spans
  require chunk_rows.size == 4 * chunks, list_rows.size == 4 * lists, span_rows.size == 8 * spans
  require section[..4 * chunks + 4 * lists + 8 * spans] == chunk_rows + list_rows + span_rows
  require has_chunks(chunk_rows, page.chunks),
    has_lists(list_rows, page.starts),
    has_spans(span_rows, page.spans)

  claim is_page(section, page)

  prove every at, chunk in page.chunks { format.decoded_chunks(section, chunks)[at] == chunk }

  prove every list, start in page.starts { format.spans_before(section, 4 * chunks, list) == start }
}

spec fn size_before(sections: [List<u8>], end: Int) -> Int {
  claim result >= 0

  if 0 < end <= sections.size { size_before(sections, end - 1) + sections[end - 1].size } else { 0 }
}

spec fn has_sections(file: [u8], sections: [List<u8>]) -> Bool {
  every at, section in sections {
    size_before(sections, at + 1) <= file.size
      and format.between(file, size_before(sections, at), size_before(sections, at + 1)) == section
  }
}

proof fn joined_sections(sections: [List<u8>], end: Int, rest: [u8]) {
  require 0 <= end <= sections.size

  spec joined = sections[..end].flat_map(section => section)
  claim joined.size == size_before(sections, end)
  claim every at in 0..end {
    size_before(sections, at + 1) <= joined.size
      and format.between(joined + rest, size_before(sections, at), size_before(sections, at + 1))
        == sections[at]
  }

  if end > 0 { joined_sections(sections, end - 1, sections[end - 1] + rest) }
}

spec fn has_numbers(file: [u8], numbers: [Int]) -> Bool {
  every index, number in numbers { number_at(file, index) == number }
}

// Whether the file's front has the plan's counts, so that its sections can be found.
spec fn has_counts(file: [u8], front_size: Int, roster: Roster, parts: [Page]) -> Bool {
  format.roster_offset(file) == front_size
    and format.release_count(file) == roster.rows.size
    and format.name_bytes(file) == roster.names.size
    and format.page_count(file) == parts.size
    and every number, page in parts {
      format.chunks_on(file, number) == page.chunks.size
        and format.lists_on(file, number) == page.starts.size - 1
        and format.spans_on(file, number) == page.spans.size
    }
}

proof fn front_has_plan(file: [u8], numbers: [Int], plan: Plan, roster: Roster, parts: [Page]) {
  require has_numbers(file, numbers), are_numbers_of(numbers, plan, roster, parts)
  require pages.are_pages_of(parts, plan.blueprint()),
    roster.rows.size == plan.catalog.downloads.size
  claim has_counts(file, heading.size + 8 * numbers.size, roster, parts)
  claim budget_in(file) == plan.budget and format.chunk_count(file) == plan.catalog.chunks.size
  claim blueprint_in(file).drives == plan.drives and blueprint_in(file).floor == plan.policy.floor
  claim blueprint_in(file).bars == plan.policy.bars
  claim blueprint_in(file).downloads == plan.catalog.downloads
}

proof fn sections_are_found(
  file: [u8],
  sections: [List<u8>],
  roster: Roster,
  parts: [Page],
  number: Int,
) {
  require sections.size == 2 + parts.size, 0 <= number <= parts.size
  require has_counts(file, sections[0].size, roster, parts), is_roster(sections[1], roster)
  require every at, page in parts { is_page(sections[2 + at], page) }
  claim format.page_offset(file, number) == size_before(sections, 2 + number)

  if number > 0 {
    sections_are_found(file, sections, roster, parts, number - 1)
  }
}

proof fn file_has_plan(
  file: [u8],
  sections: [List<u8>],
  checksum: [u8],
  numbers: [Int],
  plan: Plan,
  roster: Roster,
  parts: [Page],
) {
  require file == sections.flat_map(section => section) + checksum, sections.size == 2 + parts.size
  require are_numbers_of(numbers, plan, roster, parts), pages.are_pages_of(parts, plan.blueprint())
  require roster.rows.size == plan.catalog.downloads.size
  require is_front(sections[0], numbers), is_roster(sections[1], roster)
  require every number, page in parts { is_page(sections[2 + number], page) }
  claim file.starts_with(heading)
    and budget_in(file) == plan.budget
    and format.has_roster(file, roster)
  claim blueprint_in(file) == plan.blueprint()
  claim format.page_count(file) == parts.size and every number, page in parts {
    format.page_section(file, number) == sections[2 + number]
      and format.chunks_on(file, number) == page.chunks.size
  }

  prove has_sections(file, sections) by { joined_sections(sections, sections.size, checksum) }

  front_has_plan(file, numbers, plan, roster, parts)
  prove format.roster_section(file) == sections[1] by {
    sections_are_found(file, sections, roster, parts, 0)
  }

  prove every number in 0..parts.size { format.page_section(file, number) == sections[2 + number] }

  prove every number in 0..parts.size {
    pages.page_of(blueprint_in(file), number) == pages.page_of(plan.blueprint(), number)
  } by {
    page_is_in_blueprint(file, number)
  }

  same_pages_same_chunks(blueprint_in(file), plan.blueprint())
}

proof fn same_pages_same_chunks(a: Blueprint, b: Blueprint) {
  require a.chunks.size == b.chunks.size
  require every number in 0..a.chunks.size.ceil_div(pages.page_size) {
    pages.page_of(a, number) == pages.page_of(b, number)
  }

  claim a.chunks == b.chunks

  prove every at, chunk in a.chunks { chunk == b.chunks[at] } by {
    prove pages.page_of(a, at / pages.page_size)[at % pages.page_size] == chunk
  }
}
