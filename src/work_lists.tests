import system { FakeDisk }

with Fs, Disk, FileInfo, FileControl = FakeDisk.new()

type Small = u8 where it < 12
type Step = add(List<Small>) | reopen

const tiny = Tuning { buffer_bytes: 400, block_bytes: 30 }

// Takes the steps on a new work list. After each, `look` gets the list, and the rows that the step
// offered it, in order of id.
fn take_steps<E>(
  folder: io.Folder,
  steps: [Step],
  look: fn(edit WorkList, [Found]) fails E,
) -> WorkList {
  var work = open(folder, Saved {}, tiny)
  for number, step in steps {
    var offered = List<Found>()
    match step {
      :add(keys) => {
        offered = keys.map(key => Found { id: [key], reason: :start(number) })
        work.add(folder, offered)
      }
      :reopen => work = open(folder, work.save(folder), tiny)
    }

    look(edit work, offered.sorted_by(each => each.id[..]))
  }

  work
}

test "each row is listed once, with its first reason, and stays in its place" (steps: List<Step>) {
  folder = io.Folder.open_to_edit(".")
  var model = Map<Id, Reason>()
  var work = take_steps(folder, steps, (edit so_far, offered) => {
    for each in offered { _ = model.get_or_insert(each.id, each.reason) }
    expect so_far.batch(0, 100) == model.keys()
  })

  expect work.batch(work.size / 2, 2) == model.keys()[work.size / 2..].first_items(2)
  work.drop_queue()
  work = open(folder, work.save(folder), tiny)
  for key in 0..12 { expect work.reason([u8(key)]) == model.get([u8(key)]) }
}

fn list_of(count: Size) -> WorkList {
  folder = io.Folder.open_to_edit(".")
  var work = open(folder, Saved {}, Tuning {})
  work.add(folder, List.filled_by(count, key => Found { id: [u8(key)], reason: :start(0) }))
  work
}

test "a list has to have a reason for each of its rows, and no others" {
  (count, size) = (each(0..4), each(0..4))
  folder = io.Folder.open_to_edit(".")
  var written = list_of(count)
  var work = open(folder, Saved { ..written.save(folder), size }, Tuning {})
  if size == count {
    expect work.check_reasons() succeeds
  } else {
    expect work.check_reasons() fails Damaged { .. }
  }

  if size > count { expect work.batch(0, size) fails Damaged { .. } }
}

test "a reason that can't be read is damage" {
  folder = io.Folder.open_to_edit(".")
  var work = list_of(2)
  work.reasons.insert(folder, [9], [0xff])
  work.size += 1
  _ = work.save(folder)
  expect work.check_reasons() fails Damaged { .. }
  expect work.reason([9]) fails Damaged { .. }
}

// Takes the steps, and returns what a plain list would then hold.
fn list_after(steps: [Step]) -> List<Found> {
  tested claim if succeeds { holds(result) }

  var list = List<Found>()
  _ = take_steps(io.Folder.open_to_edit("."), steps, (edit work, offered) => {
    for each in offered {
      if list.all(listed => listed.id != each.id) { list.push(each) }
    }

    _ = work.batch(0, work.size)
  })

  list
}

test "the trees act as the proofs assume" (steps: List<Step>) { expect list_after(steps) succeeds }
