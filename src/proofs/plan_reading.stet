// Lemmas about reading a plan.
part of plan_file

spec fn Header.is_in(self, file: [u8]) -> Bool {
  @releases == format.release_count(file)
    and @name_bytes == format.name_bytes(file)
    and @chunks == format.chunk_count(file)
    and @bar_count == format.bar_count(file)
    and @drives == number_at(file, 4)
    and @budget == budget_in(file)
    and @floor == number_at(file, 6)
    and @floor + @bar_count < @drives
}

spec fn Front.is_of(self, file: [u8]) -> Bool {
  @outline.is_of(blueprint_in(file))
    and @budget == budget_in(file)
    and @downloads == format.downloads_in(file)
    and are_sections_of(@sections, file)
    and @sections.size == 1 + format.page_count(file)
}

// Whether these are the roster's section and those of the first pages.
spec fn are_sections_of(sections: [Section], file: [u8]) -> Bool {
  every at, section in sections { section.is_of(file, at) }
}

spec fn Section.is_of(self, file: [u8], at: Int) -> Bool {
  @offset + @size == format.page_offset(file, at) and match @holds {
    :roster => at == 0 and @offset == format.roster_offset(file)
    :page(number, chunks, lists, spans) => number == at - 1
      and @offset == format.page_offset(file, number)
      and chunks == format.chunks_on(file, number)
      and lists == format.lists_on(file, number)
      and spans == format.spans_on(file, number)
  }
}

// Whether the file has each of the numbers that are in these bytes.
spec fn has_same_numbers(file: [u8], bytes: [u8]) -> Bool {
  every index in 0..(bytes.size - heading.size) / 8 {
    number_at(file, index) == number_at(bytes, index)
  }
}

proof fn outline_is_in(file: [u8], bytes: [u8], header: Header, outline: Outline) {
  spec first = header_numbers + 2 * header.bar_count

  require header.is_in(file),
    has_same_numbers(file, bytes),
    heading.size + 8 * (first + header.releases) <= bytes.size
  require outline.policy.bars.size == header.bar_count,
    every at, bar in outline.policy.bars {
      bar.weight == number_at(bytes, header_numbers + 2 * at)
        and bar.position == number_at(bytes, header_numbers + 2 * at + 1)
    }

  require outline.downloads.amounts.size == header.releases,
    every release, count in outline.downloads.amounts { count == number_at(bytes, first + release) }

  claim outline.policy.bars == blueprint_in(file).bars
  claim outline.downloads.amounts == format.downloads_in(file)
}

proof fn page_is_in_blueprint(file: [u8], number: Int) {
  require 0 <= number < format.page_count(file)
  claim format.listed_on_page(file, number) == pages.page_of(blueprint_in(file), number)
}

// Whether this is what the file's section at this position holds. The roster's is the first.
spec fn Decoded.is_of(
  self,
  outline: Outline,
  file: [u8],
  at: Int,
  is_down: [Bool],
  keeps_pages: Bool,
) -> Bool {
  match self {
    :roster(roster) => at == 0 and format.has_roster(file, roster)
    :page(findings, kept) => at > 0
      and outline.has_found(findings, blueprint_in(file), at - 1, is_down)
      and (kept is not none) == keeps_pages
      and if kept is some((page, digests)) {
        page.is_sound()
          and page.listed() == pages.page_of(blueprint_in(file), at - 1)
          and format.has_page_digests(file, at - 1, digests)
      }
  }
}

spec fn are_in_order(results: [(Decoded, u64)], keeps_pages: Bool) -> Bool {
  every at, done in results {
    match done.0 {
      :roster(_) => at == 0
      :page(_, kept) => at > 0 and (kept is not none) == keeps_pages
    }
  }
}

spec fn Body.is_made_of(self, results: [(Decoded, u64)], end: Int, keeps_pages: Bool) -> Bool {
  0 <= end <= results.size
    and @findings.size == max(end - 1, 0)
    and @kept.size == (if keeps_pages { @findings.size } else { 0 })
    and @digests.by_page.size == @kept.size
    and (end == 0 or results[0].0 == :roster(@roster))
    and every number, found in @findings {
      results[number + 1].0 is :page(findings, kept)
        and findings == found
        and if keeps_pages {
          kept is some((page, digests))
            and page == @kept[number]
            and digests == @digests.by_page[number]
        }
    }
}
