import system { FakeDisk }
import ./drives { put_on_disk, store_for }
import ./plain { Demand }
import ./plan { Plan }
import ./samples { catalog_with }

with Fs, Disk, FileInfo, FileControl = FakeDisk.new()

test "an intact chunk needs no other cell, and one that can't be read is rebuilt" {
  (index, files) = store_for(Plan.new(catalog_with([Demand { size: 9, weight: 1 }]), 2, 9))
  opened = put_on_disk(files.map(file => some(copy file)))
  expect Trial {}.fetch(index, opened, 0) == files[0] and Disk.read_at.calls.size == 1

  Fs.failing_calls = [0]
  expect Trial {}.fetch(index, opened, 0) == files[0] and Disk.read_at.calls.size == 3
}
