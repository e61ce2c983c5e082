// Another store can take over the names of a run's files at any time. So a run knows its files by
// their identity, and keeps them open, which stops any new file from getting it.
import io

// The store that a run began with is no longer in its place.
pub data Replaced {}

// Whether the name that `look_up` looks at still leads to this file. The look comes last, so that
// the caller can act right after it.
pub fn still_leads_to(file: io.File, look_up: fn() -> io.Stat? fails io.Error) -> Bool {
  own = file.stat()
  look_up() is some(found) and found.is_same_file(own)
}
