// Writes a plan as bytes, a section at a time.
part of plan_file

pub fn save(path: Path, plan: Plan, roster: Roster, digests: Digests) {
  io.save_with(path, add => {
    _ = encode(plan, roster, digests, add)
  }) catch io.Error { reason: :invalid, .. } {
    // A device only takes a whole file at once.
    io.save(path, encoded(plan, roster, digests))
  }
}

pub fn encoded(plan: Plan, roster: Roster, digests: Digests) -> List<u8> {
  var content = List<u8>()
  _ = encode(plan, roster, digests, bytes => content.extend(bytes))
  content
}

// Passes the file's bytes to `add`. For proofs, it returns them too.
fn encode<E>(
  plan: Plan,
  roster: Roster,
  digests: Digests,
  add: fn([u8]) fails E,
) -> ProofOnly<List<u8>> {
  require roster.rows.size == plan.catalog.downloads.size

  // With the claims of `read_survival` and `read_contents`, these say that what's read back is what
  // was saved.
  claim if succeeds {
    result.starts_with(heading)
      and blueprint_in(result) == plan.blueprint()
      and budget_in(result) == plan.budget
      and format.has_roster(result, roster)
  }

  claim if succeeds {
    every number in 0..format.page_count(result) {
      every at in 0..format.chunks_on(result, number) {
        format.digest_in(result, number, at) == digests.at(number * pages.page_size + at)[..]
      }
    }
  }

  parts = pages.split(plan)
  numbers = front_numbers(plan, roster, parts)
  var output = Output {}
  output.add_section(encode_front(numbers), add)
  output.add_section(encode_roster(roster), add)
  for number, page in parts {
    invariant output.sections.size == 2 + number
      and is_front(output.sections[0], numbers)
      and is_roster(output.sections[1], roster)
    invariant every earlier in 0..number { is_page(output.sections[2 + earlier], parts[earlier]) }
    invariant every earlier in 0..number {
      count = parts[earlier].chunks.size
      every at in 0..count {
        format.decoded_digest(output.sections[2 + earlier], count, at)
          == digests.at(earlier * pages.page_size + at)[..]
      }
    }

    output.add_section(encode_page(page, number * pages.page_size, digests), add)
  }

  checksum = combine(output.checksums)
  add(checksum)

  spec file = output.sections.flat_map(section => section) + checksum
  proof file_has_plan(file, output.sections, checksum, numbers, plan, roster, parts)
  proof_only(file)
}

type Output { checksums: List<u64> = [], sections: ProofOnly<List<List<u8>>> = proof_only([]) }

fn Output.add_section<E>(edit self, content: [u8], add: fn([u8]) fails E) {
  claim if succeeds { @sections == old @sections + [content] }

  @checksums.push(crc.crc64(0, content))
  add(content)
  @sections = proof_only(@sections + [content])
}

fn front_numbers(plan: Plan, roster: Roster, parts: [Page]) -> List<Int> {
  claim are_numbers_of(result, plan, roster, parts)

  catalog = plan.catalog
  var numbers: List<Int> = [
    catalog.downloads.size,
    roster.names.size,
    catalog.chunks.size,
    plan.policy.bars.size,
    plan.drives,
    plan.budget,
    plan.policy.floor,
  ]

  for at, bar in plan.policy.bars {
    invariant numbers.size == header_numbers + 2 * at and has_header(numbers, plan, roster)
    invariant has_bars(numbers, plan.policy.bars[..at])

    numbers.extend([bar.weight, bar.position])
  }

  for count in catalog.downloads { numbers.push(count) }

  spec fixed = numbers
  spec width = 2 + plan.policy.top() + 1
  for number, page in parts {
    invariant numbers.size == row_index(fixed.size, width, number)

    numbers.extend([page.starts.size - 1, page.spans.size])
    for bytes in pages.class_bytes(plan, number) { numbers.push(bytes) }
  }

  numbers
}

fn encode_front(numbers: [Int]) -> List<u8> {
  claim is_front(result, numbers)

  var content = copy heading.bytes
  for number in numbers { content.put_le64(u64(number)) }

  content
}

fn encode_roster(roster: Roster) -> List<u8> {
  claim is_roster(result, roster)

  var content = List<u8>()
  for row in roster.rows {
    content.put_le32(row.release)
    content.put_le32(row.name_size)
  }

  content.extend(roster.names)
  content
}

// `first` is the position of the page's first chunk in the catalog.
fn encode_page(page: Page, first: Size, digests: Digests) -> List<u8> {
  claim if page.is_sound() { is_page(result, page) }
  claim every at in 0..page.chunks.size {
    format.decoded_digest(result, page.chunks.size, at) == digests.at(first + at)[..]
  }

  chunk_rows = encode_chunks(page.chunks)
  list_rows = encode_lists(page.starts)
  span_rows = encode_spans(page.spans)
  var content = concat([chunk_rows[..], list_rows, span_rows])
  spec tables = content
  for at in 0..page.chunks.size {
    invariant every earlier in 0..at {
      content[tables.size + digest_size * earlier..tables.size + digest_size * (earlier + 1)]
        == digests.at(first + earlier)[..]
    }

    content.extend(digests.at(first + at))
  }

  proof if page.is_sound() {
    section_has_page(content, page, chunk_rows, list_rows, span_rows)
  }

  content
}

fn encode_chunks(chunks: [Chunk]) -> List<u8> {
  claim result.size == 4 * chunks.size and has_chunks(result, chunks)

  var content = List<u8>()
  for chunk in chunks {
    content.put_le16(u16(chunk.size - 1))
    content.put_le16(u16(chunk.dependents))
  }

  content
}

fn encode_lists(starts: [Size]) -> List<u8> {
  require starts.size > 0
  claim result.size == 4 * (starts.size - 1) and has_lists(result, starts)

  var content = List<u8>()
  for list in 1..starts.size { content.put_le32(u32(starts[list] - starts[list - 1])) }

  content
}

fn encode_spans(spans: [Span]) -> List<u8> {
  claim result.size == 8 * spans.size and has_spans(result, spans)

  var content = List<u8>()
  for span in spans {
    content.put_le32(span.first)
    content.put_le32(span.last)
  }

  content
}
