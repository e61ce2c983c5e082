// The drives' files for a plan, made slowly and straight from the rules.
import ./erasure { inverses, times }
import ./plan { Plan }
import ./samples { placements_of }

// The value at `drive` of the polynomial that's 1 at `source`, and 0 at the other data drives.
fn basis(source: Size, drive: Size, data_drives: Size) -> u8 {
  var value = u8(1)
  for other in 0..data_drives {
    if other != source {
      value = times(value, times(u8(drive ^ other), inverses[source ^ other]))
    }
  }

  value
}

// `chunks` has each chunk's bytes, in the catalog's order.
pub fn plain_files(plan: Plan, chunks: [List<u8>]) -> List<List<u8>> {
  var files = List.filled(plan.drives, List<u8>())
  placements = placements_of(plan)
  for strength in reverse 0..plan.drives {
    var shares = List.filled(plan.drives, List<u8>())
    for position, chunk in placements {
      if chunk.strength == strength { shares[chunk.drive].extend(chunks[position]) }
    }

    height = shares.map(share => share.size).max() else 0
    if strength > 0 {
      for edit share in shares { share.grow_to(height, 0) }
    }

    data_drives = plan.drives - strength
    for drive in data_drives..plan.drives {
      for source in 0..data_drives {
        factor = basis(source, drive, data_drives)
        for at in 0..height { shares[drive][at] ^= times(factor, shares[source][at]) }
      }
    }

    for drive, share in shares { files[drive].extend(share) }
  }

  files
}
