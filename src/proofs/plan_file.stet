// Lemmas about reading and saving a plan.
part of plan_file

spec fn Header.is_in(self, file: [u8]) -> Bool {
  @releases == format.release_count(file)
    and @name_bytes == format.name_bytes(file)
    and @chunks == format.chunk_count(file)
    and @bar_count == format.bar_count(file)
    and @drives == number_at(file, 4)
    and @budget == budget_in(file)
    and @floor == number_at(file, 6)
    and @floor + @bar_count < @drives
}

spec fn Front.is_of(self, file: [u8]) -> Bool {
  @outline.is_of(blueprint_in(file))
    and @budget == budget_in(file)
    and @downloads == format.downloads_in(file)
    and are_sections_of(@sections, file)
    and @sections.size == 1 + format.page_count(file)
}

// Whether these are the roster's section and those of the first pages.
spec fn are_sections_of(sections: [Section], file: [u8]) -> Bool {
  every at, section in sections { section.is_of(file, at) }
}

spec fn Section.is_of(self, file: [u8], at: Int) -> Bool {
  @offset + @size == format.page_offset(file, at) and match @holds {
    :roster => at == 0 and @offset == format.roster_offset(file)
    :page(number, chunks, lists, spans) => number == at - 1
      and @offset == format.page_offset(file, number)
      and chunks == format.chunks_on(file, number)
      and lists == format.lists_on(file, number)
      and spans == format.spans_on(file, number)
  }
}

// Whether the file has each of the numbers that are in these bytes.
spec fn has_same_numbers(file: [u8], bytes: [u8]) -> Bool {
  every index in 0..(bytes.size - heading.size) / 8 {
    number_at(file, index) == number_at(bytes, index)
  }
}

proof fn prefix_has_same_numbers(file: [u8], bytes: [u8]) {
  require file.starts_with(bytes)
  claim has_same_numbers(file, bytes)

  prove every index in 0..(bytes.size - heading.size) / 8 {
    number_at(file, index) == number_at(bytes, index)
  } by {
    unfold number_at(file, index)
    unfold number_at(bytes, index)
  }
}

proof fn outline_is_in(file: [u8], bytes: [u8], header: Header, outline: Outline) {
  spec first = header_numbers + 2 * header.bar_count

  require header.is_in(file),
    has_same_numbers(file, bytes),
    heading.size + 8 * (first + header.releases) <= bytes.size
  require outline.policy.bars.size == header.bar_count,
    every at, bar in outline.policy.bars {
      bar.weight == number_at(bytes, header_numbers + 2 * at)
        and bar.position == number_at(bytes, header_numbers + 2 * at + 1)
    }

  require outline.downloads.amounts.size == header.releases,
    every release, count in outline.downloads.amounts { count == number_at(bytes, first + release) }

  claim outline.policy.bars == blueprint_in(file).bars
  claim outline.downloads.amounts == format.downloads_in(file)

  prove every at, bar in outline.policy.bars { bar == format.bar_at(file, at) }
}
