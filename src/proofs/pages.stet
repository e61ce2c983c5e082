// Lemmas that put the pages together.
part of pages

spec fn is_classified(
  on_page: [Listed],
  chunks: [Chunk],
  strengths: [u8],
  outline: Outline,
  first: Int,
) -> Bool {
  chunks.size == on_page.size and strengths.size == on_page.size and every at, chunk in on_page {
    weight = references.total_of(chunk.releases, outline.downloads.amounts)
    chunks[at].size == chunk.size
      and strengths[at]
        == layout.strength_for(outline.policy.floor, outline.policy.bars, weight, first + at)
  }
}

spec fn is_what_breaks(
  lost: [Span],
  on_page: [Listed],
  strengths: [u8],
  drives: [Int],
  release_count: Int,
  is_down: [Bool],
) -> Bool {
  strengths.size == on_page.size
    and drives.size == on_page.size
    and every release in 0..release_count {
      includes(lost, release) == any at, chunk in on_page {
        includes(chunk.releases, release)
          and not can_be_read_or_rebuilt(strengths[at], drives[at], is_down)
      }
    }
}

proof fn page_agrees(
  outline: Outline,
  found: Findings,
  whole: Blueprint,
  number: Int,
  is_down: [Bool],
  chunks: [Chunk],
  strengths: [u8],
) {
  require outline.is_of(whole), 0 <= number < outline.dealt.size - 1

  spec on_page = page_of(whole, number)
  spec before = outline.dealt[number]
  spec totals = outline.dealt[outline.dealt.size - 1]
  spec drives = layout.drives_for(chunks, strengths, before, totals, outline.drives)

  require is_classified(on_page, chunks, strengths, outline, number * page_size)
  require every strength, start in before {
    start + layout.bytes_in(chunks, strengths, chunks.size, strength)
      == outline.dealt[number + 1][strength]
  }

  require every strength in 0..256 {
    every drive in 0..256 {
      layout.share_bytes(found.shares, strength, drive)
        == layout.bytes_on(chunks, strengths, drives, chunks.size, strength, drive)
    }
  }

  require is_what_breaks(found.lost, on_page, strengths, drives, whole.downloads.size, is_down)

  claim outline.has_found(found, whole, number, is_down)

  (first, end) = (start_of(whole, number), start_of(whole, number + 1))

  prove every strength in 0..before.size {
    outline.dealt[number + 1][strength] - before[strength]
      == whole.bytes_before(end, strength) - whole.bytes_before(first, strength)
  } by {
    blueprint.run_has_bytes(whole, first, chunks, strengths, chunks.size, strength)
  }

  if whole.has_dealt(first, before) and whole.has_dealt(whole.chunks.size, totals) {
    blueprint.run_has_drives(whole, first, chunks, strengths, before, totals)
    prove every strength in 0..256 {
      every drive in 0..256 {
        layout.share_bytes(found.shares, strength, drive)
          == whole.load_before(end, strength, drive) - whole.load_before(first, strength, drive)
      }
    } by {
      blueprint.run_has_load(whole, first, chunks, strengths, drives, chunks.size, strength, drive)
    }
  }
}

// Each page agrees with the outline about its own bytes, so the outline is right about them all.
proof fn outline_is_right(
  outline: Outline,
  findings: [Findings],
  whole: Blueprint,
  is_down: [Bool],
  number: Int,
) {
  require outline.has_found_all(findings, whole, is_down), 0 <= number <= findings.size
  claim whole.has_dealt(start_of(whole, number), outline.dealt[number])

  if number > 0 {
    outline_is_right(outline, findings, whole, is_down, number - 1)
  }
}

proof fn page_is_right(
  outline: Outline,
  findings: [Findings],
  whole: Blueprint,
  is_down: [Bool],
  number: Int,
) {
  require outline.has_found_all(findings, whole, is_down), 0 <= number < findings.size

  spec first = start_of(whole, number)
  spec end = start_of(whole, number + 1)
  claim whole.has_shares(first, end, findings[number].shares)
  claim whole.has_losses(first, end, findings[number].lost, is_down)

  outline_is_right(outline, findings, whole, is_down, findings.size)
}

proof fn losses_so_far(
  outline: Outline,
  findings: [Findings],
  whole: Blueprint,
  is_down: [Bool],
  end: Int,
  release: Int,
) {
  require outline.has_found_all(findings, whole, is_down), 0 <= end <= findings.size
  require 0 <= release < whole.downloads.size
  claim (any number in 0..end { includes(findings[number].lost, release) })
    == any at in 0..start_of(whole, end) { whole.breaks(at, release, is_down) }

  if end > 0 {
    losses_so_far(outline, findings, whole, is_down, end - 1, release)
    page_is_right(outline, findings, whole, is_down, end - 1)
  }
}

proof fn losses_add_up(outline: Outline, findings: [Findings], whole: Blueprint, is_down: [Bool]) {
  require outline.has_found_all(findings, whole, is_down)
  claim every release in 0..whole.downloads.size {
    whole.survives(release, is_down)
      == not any number in 0..findings.size { includes(findings[number].lost, release) }
  } by {
    losses_so_far(outline, findings, whole, is_down, findings.size, release)
  }
}

proof fn shares_so_far(
  outline: Outline,
  findings: [Findings],
  whole: Blueprint,
  is_down: [Bool],
  end: Int,
  strength: Int,
  drive: Int,
) {
  require outline.has_found_all(findings, whole, is_down), 0 <= end <= findings.size
  require 0 <= strength < 256, 0 <= drive < 256
  claim bytes_found(findings[..end], strength, drive)
    == whole.load_before(start_of(whole, end), strength, drive)

  if end > 0 {
    shares_so_far(outline, findings, whole, is_down, end - 1, strength, drive)
    page_is_right(outline, findings, whole, is_down, end - 1)
  }
}

proof fn shares_add_up(
  outline: Outline,
  findings: [Findings],
  whole: Blueprint,
  is_down: [Bool],
  classes: [Class],
) {
  require outline.has_found_all(findings, whole, is_down)

  spec totals = outline.dealt[outline.dealt.size - 1]

  require classes.size == totals.size,
    every strength, class in classes {
      class.strength == strength
        and class.bytes == totals[strength]
        and class.loads.size == outline.drives
        and every drive, bytes in class.loads { bytes == bytes_found(findings, strength, drive) }
    }

  claim classes.sum(class => class.extra()) == whole.extra_space()

  all = whole.placements()
  outline_is_right(outline, findings, whole, is_down, findings.size)
  prove start_of(whole, findings.size) == all.size

  prove every strength, class in classes {
    every drive, bytes in class.loads { bytes == layout.load(all, strength, drive) }
  } by {
    shares_so_far(outline, findings, whole, is_down, findings.size, strength, drive)
  }

  layout.classes_add_up(classes, all, whole.drives)
}

proof fn appending_keeps_lists(first: Page, second: Page, both: Page) {
  require first.is_sound(), second.is_sound()

  spec lists = first.starts.size - 1

  require both.spans == first.spans + second.spans
  require both.starts.size == lists + second.starts.size, both.starts[..lists + 1] == first.starts
  require every list, start in second.starts {
    both.starts[lists + list] == first.spans.size + start
  }

  require both.chunks.size == first.chunks.size + second.chunks.size,
    both.chunks[..first.chunks.size] == first.chunks
  require every at, chunk in second.chunks {
    both.chunks[first.chunks.size + at].size == chunk.size
      and both.chunks[first.chunks.size + at].dependents == lists + chunk.dependents
  }

  claim both.is_sound() and both.listed() == first.listed() + second.listed()
}
