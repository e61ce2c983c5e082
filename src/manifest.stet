// The CSV file that lists the sample releases and their downloads.
import csv
import ./catalog { Downloads }

// `release` is the name of a file in the folder of samples.
pub data Entry { release: Text, downloads: Downloads }

Entry is csv.Csv

pub type Problem = malformed(Text) | listed_twice(Text) | too_many_downloads

pub Problem is Shown {
  fn text(self) -> Text {
    match self {
      :malformed(message) => message
      :listed_twice(release) => "{release} is listed twice"
      :too_many_downloads => "the downloads add up to more than {Int.max_value().with_commas()}"
    }
  }
}

pub fn parse(content: [u8]) -> List<Entry> fails Problem {
  text = content.utf8() else fail Problem.malformed("it isn't UTF-8")
  entries = csv.decode<Entry>(text, ',') catch e { fail Problem.malformed("{e}") }

  // No chunk weighs more than all the downloads, so no weight can overflow if their total doesn't.
  var seen = Set<Str>(), total = 0
  for entry in entries {
    if not seen.add(entry.release) { fail Problem.listed_twice(entry.release) }
    total = total.checked_add(entry.downloads) else fail Problem.too_many_downloads
  }

  entries
}

pub data NotListed { release: Text }

// Returns the position of each name's entry.
pub fn positions_of(entries: [Entry], names: [Text]) -> List<Size> {
  claim if succeeds {
    result.size == names.size
      and every at, found in result { found < entries.size and entries[found].release == names[at] }
  }

  if names.is_empty() { return [] }

  var positions = Map<Str, Size>()
  for at, entry in entries { positions[entry.release] = at }
  names.map(name => positions.get(name) else fail NotListed { release: name })
}
