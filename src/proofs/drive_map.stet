// Lemmas about the sizes of the drives' files.
part of drive_map

// Each chunk is in one class.
proof fn classes_have_all_bytes(placements: [Placement], end: Int) {
  require end >= 0
  claim range_list(0, end).sum(strength => class_bytes(placements, strength))
    == placements.sum(chunk => if 0 <= chunk.strength < end { chunk.size } else { 0 })

  if end > 0 { classes_have_all_bytes(placements, end - 1) }
}

// Each chunk without parity is on one drive.
proof fn loads_have_all_bytes(placements: [Placement], end: Int) {
  require end >= 0
  claim range_list(0, end).sum(drive => load(placements, 0, drive))
    == placements.sum(chunk => if chunk.strength == 0 and 0 <= chunk.drive < end {
      chunk.size
    } else {
      0
    })

  if end > 0 { loads_have_all_bytes(placements, end - 1) }
}

// A protected class takes its height on every drive.
proof fn stripes_add_up(classes: [Class], placements: [Placement], drives: Int, end: Int) {
  require are_classes_of(classes, placements, drives), 1 <= end <= classes.size
  claim drives * classes[1..end].sum(class => class.loads.max() else 0) + classes[0].bytes
    == classes[..end].sum(class => class.extra())
      + range_list(0, end).sum(strength => class_bytes(placements, strength))

  if end > 1 { stripes_add_up(classes, placements, drives, end - 1) }
}

proof fn files_add_up(classes: [Class], placements: [Placement], drives: Int) {
  require are_classes_of(classes, placements, drives), classes.size == drives
  require every chunk in placements { 0 <= chunk.strength < drives and 0 <= chunk.drive < drives }
  claim drives * classes[1..].sum(class => class.loads.max() else 0) + classes[0].loads.sum()
    == placements.sum(chunk => chunk.size) + extra_space(placements, drives)

  classes_have_all_bytes(placements, drives)
  loads_have_all_bytes(placements, drives)
  stripes_add_up(classes, placements, drives, drives)
  layout.classes_add_up(classes, placements, drives)
}
