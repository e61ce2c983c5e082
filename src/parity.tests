import random
import ./erasure { times }

test "every product is the plain one" {
  bytes = List.filled_by(256 + 37, at => u8(at % 256))
  for factor in 0..256 {
    var sums = List.filled(bytes.size, u8(0x5a))
    add_multiple(edit sums, u8(factor), bytes)
    expect sums == bytes.map(byte => 0x5a ^ times(u8(factor), byte))
  }
}

fn value_at(coefficients: [u8], drive: u8) -> u8 {
  var value = u8(0)
  for coefficient in coefficients { value = times(value, drive) ^ coefficient }
  value
}

// Makes up a polynomial, and works out one drive's value from those of some others.
fn expect_rebuilt(data_drives: Size, seed: Int) {
  var rng = random.new(seed), drives = List.filled_by(256, drive => u8(drive))
  coefficients = rng.bytes(data_drives)
  rng.shuffle(edit drives)
  (sources, wanted) = (drives[..data_drives], drives[data_drives])

  var sum = u8(0)
  for at, factor in factors(sources, wanted) {
    sum ^= times(factor, value_at(coefficients, sources[at]))
  }

  expect sum == value_at(coefficients, wanted)
}

type FewSources = Int where 1 <= it <= 16

test "any drive follows from enough others" (data_drives: FewSources, seed: u16) {
  expect_rebuilt(data_drives, seed)
}

test "so it does in the widest classes" { expect_rebuilt(each(128, 254, 255), each(0..3)) }
