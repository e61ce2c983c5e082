// The space that may be spent on parity and padding, as the user gives it.
import settings

type Percent = Decimal(4)

pub type Budget = bytes(Size) | percent(Percent)

pub Budget is Shown {
  fn text(self) -> Text {
    match self {
      :bytes(size) => "{size}"
      :percent(share) => "{share}%"
    }
  }
}

pub Budget is FromText {
  misfit = "must be a size such as 500MB or 2GiB, or a percentage such as 12.5%"

  fn read(text: Str) -> Budget? {
    if text.strip_suffix("%") is some(number) {
      share = try Percent.read(number)
      return if share >= 0 { :percent(share) } else { none }
    }

    :bytes(try Size.of(try settings.SizeBase.decimal.parse_size(text)))
  }
}

// A percentage is of the distinct chunks' size, rounded down. Returns none if it's too many bytes
// to count.
pub fn Budget.in_bytes(self, stored_bytes: Size) -> Size? {
  match self {
    :bytes(size) => size
    :percent(share) => Size.of(try stored_bytes.mul_div(share.units, Percent(100).units, :down))
  }
}
