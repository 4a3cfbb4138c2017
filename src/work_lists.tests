import system { FakeDisk }

with Fs, Disk, FileInfo, FileControl = FakeDisk.new()

type Small = u8 where it < 12
type Step = add(List<Small>) | reopen

test "each row is listed once, with its first reason, and stays in its place" (steps: List<Step>) {
  tuning = Tuning { buffer_bytes: 400, block_bytes: 30 }
  var work = open(".", Saved {}, tuning), model = Map<Id, Reason>()
  for number, step in steps {
    match step {
      :add(keys) => {
        work.add(keys.map(key => Found { id: [key], reason: :start(number) }))
        for key in keys.sorted() { _ = model.get_or_insert([key], :start(number)) }
      }
      :reopen => work = open(".", work.save(), tuning)
    }

    expect work.batch(0, 100) == model.keys()
  }

  expect work.batch(work.size / 2, 2) == model.keys()[work.size / 2..].first_items(2)
  work.drop_queue()
  work = open(".", work.save(), tuning)
  for key in 0..12 { expect work.reason([u8(key)]) == model.get([u8(key)]) }
}
