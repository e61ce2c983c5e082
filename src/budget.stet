// The space that may be spent on parity and padding, as the user gives it.
import settings

type Percent = Decimal(4)
type Share = Percent where it >= 0

pub type Budget = bytes(Size) | percent(Share)

pub Budget is Shown {
  fn text(self) -> Text {
    match self {
      :bytes(size) => "{size}"
      :percent(share) => "{share}%"
    }
  }
}

pub Budget is FromText {
  misfit = "must be a size such as 500MB or 2GiB, or a percentage such as 12.5%"

  fn read(text: Str) -> Budget? {
    if text.strip_suffix("%") is some(number) {
      share = try Percent.read(number)
      return if share >= 0 { :percent(share) } else { none }
    }

    :bytes(try Size.of(try settings.SizeBase.decimal.parse_size(text)))
  }
}

// A Percent's units are ten-thousandths, so the whole is a million of them.
pub spec fn Budget.comes_to(self, size: Int, stored_bytes: Int) -> Bool {
  match self {
    :bytes(given) => size == given
    :percent(share) => size * 1_000_000 <= stored_bytes * share.units < (size + 1) * 1_000_000
  }
}

// A percentage is of the distinct chunks' size, rounded down. Returns none if it's too many bytes
// to count.
pub fn Budget.in_bytes(self, stored_bytes: Size) -> Size? {
  claim if result is some(size) { @comes_to(size, stored_bytes) }

  match self {
    :bytes(size) => size
    :percent(share) => Size.of(try stored_bytes.mul_div(share.units, Percent(100).units, :down))
  }
}
