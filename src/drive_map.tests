import ./layout { Bar, Policy }
import ./plain { Demand }
import ./samples { Sample, catalog_of, catalog_with, placements_of }

// What each byte of a drive is for, straight from the rule: a chunk's position, or one of these.
const parity_byte = -1
const padding_byte = -2

fn plain_drive(plan: Plan, drive: Size) -> List<Int> {
  var held = List<Int>()
  for strength in reverse 0..plan.drives {
    var shares = List.filled(plan.drives, List<Int>())
    for position, chunk in placements_of(plan) {
      if chunk.strength == strength { shares[chunk.drive].grow_by(chunk.size, position) }
    }

    if strength > 0 {
      height = shares.map(share => share.size).max() else 0
      filler = if drive + strength >= plan.drives { parity_byte } else { padding_byte }
      shares[drive].grow_to(height, filler)
    }

    held.extend(shares[drive])
  }

  held
}

fn all_cells(map: DriveMap) -> List<Cell> { map.bands().flat_map(band => map.cells_in(band)) }

type FewDrives = Int where 1 <= it <= 6

test "each drive has its shares, strongest first, and they add up to the summary's bytes" (
  samples: List<Sample>,
  drives: FewDrives,
  budget: u8,
) {
  plan = Plan.new(catalog_of(samples), drives, budget)
  map = DriveMap.of(plan)
  var held = List.filled(drives, List<Int>())
  for cell in all_cells(map) {
    expect cell.offset == held[cell.drive].size
    if cell.holds is :chunk(position) { expect map.chunk(position) == cell }
    held[cell.drive].grow_by(cell.size, match cell.holds {
      :chunk(position) => Int(position)
      :parity(_) => parity_byte
      :padding => padding_byte
    })
  }

  expect held == List.filled_by(drives, drive => plain_drive(plan, drive))
  expect map.sizes == held.map(drive => Size(drive.size))
  expect map.sizes.sum() == plan.catalog.stored_bytes() + plan.layout.overhead(plan.catalog, drives)
}

test "every cell is in one band, and every block of parity has its own number" {
  demands = List.filled_by(600, at => Demand { size: 1 + at * 7919 % 65_536, weight: 600 - at })
  policy = Policy { floor: 0, bars: [200, 500].map(weight => Bar { weight, position: 0 }) }
  plan = Plan.restore(catalog_with(demands), each(3, 40), 1 << 40, policy) else panic("it fits")
  map = DriveMap.of(plan)
  cells = all_cells(map)
  expect map.bands().size > 3
  expect cells.sorted_by(cell => (cell.drive, cell.offset)) == map.cells.flatten()

  numbers = cells.filter_map(cell => if cell.holds is :parity(number) { number } else { none })
  expect numbers.sorted() == List.filled_by(map.parity_count, number => u32(number))
}
