// The SHA-256 of each of a catalog's chunks.
import ./hasher { Digest }
import ./pages { bounds_of, page_count, page_size }

// It has a list for each page of chunks, so that the cores which read a plan's pages needn't copy
// them into one.
pub data Digests { by_page: List<List<Digest>> }

// `digest_at` takes a chunk's position in the catalog, as the methods below do.
pub fn Digests.filled_by(count: Size, digest_at: fn(Size) -> Digest) -> Digests {
  by_page = List.filled_by(page_count(count), number => {
    (first, end) = bounds_of(number, count)
    List.filled_by(end - first, at => digest_at(first + at))
  })

  Digests { by_page }
}

pub inline fn Digests.at(self, position: Size) -> Digest {
  @by_page[position / page_size][position % page_size]
}

pub inline fn Digests.prefetch(self, position: Size) {
  @by_page[position / page_size].prefetch(position % page_size)
}
