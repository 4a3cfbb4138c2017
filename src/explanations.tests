// No command can make these faults, so the tests write them straight into a work list.
import io
import system { FakeDisk }
import ./trees

with Fs, Disk, FileInfo, FileControl = FakeDisk.new()

test "reasons that go in a circle, or name a row that isn't listed, are damage" {
  folder = io.Folder.open_to_edit(".")
  var work = work_lists.open(folder, work_lists.Saved {}, trees.Tuning {})
  work.add(folder, [
    Found { id: [1], reason: :start(0) },
    Found { id: [2], reason: :parent(0, [1]) },
    Found { id: [3], reason: :child(0, [4]) },
    Found { id: [4], reason: :parent(0, [3]) },
    Found { id: [5], reason: :child(0, [9]) },
  ])

  expect follow_reasons(edit work, [2], _ => {}) succeeds
  expect follow_reasons(edit work, [each(3, 4, 5)], _ => {}) fails Damaged {
    what: "a row's reasons don't lead to a start",
  }
}
