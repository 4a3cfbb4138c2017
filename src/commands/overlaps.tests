// Commands that run at the same time, and stores that are moved while a command runs.
import io
import sim
import server/scenarios {
  CommandResult, check_concurrent, main_host, read_file, read_file_bytes, run_command,
  set_disk_fault, start_command, wait_for, write_file,
}
import ./fixtures { dumps_of, with_example, with_shop, write_products }
import ./helpers { files_in, output_of }

test "of two commands that create one store, only one succeeds" with scenarios {
  with_example(() => {
    write_file("other.schema", `table t { id: int key (id) }`)
    check_concurrent("create shop shop.schema", "create shop other.schema", ["schema shop"], busy: [
      "being written",
    ])
  })
}

test "two commands at once act as if one ran after the other" with scenarios {
  first = each("load shop products.a.csv", "dump shop products")
  with_shop(() => {
    write_products("products.a.csv", "a")
    write_products("products.b.csv", "b")
    check_concurrent(first, "load shop products.b.csv", dumps_of("shop"), busy: ["being written"])
  })
}

test "an extraction is safe beside another, and beside a load into its source" with scenarios {
  first = "extract small --from shop --plan ana.plan"
  second = each(copy first, "load shop products.csv lines.csv")
  with_shop(() => {
    write_products("products.csv", "a")
    write_file("lines.csv", "order_id,line,product\n10,3,a0\n")
    check_concurrent(first, second, dumps_of("small"), busy: ["being written"])
  })
}

fn move_folder(from: Path, to: Path) { main_host().run_function(() => io.rename(from, to)) }

// Starts a command, and calls `meanwhile` once it has made this file.
fn interrupt(command: Str, file: Str, meanwhile: fn()) -> Int? {
  set_disk_fault(:slow(1s))
  process = start_command(command)
  wait_for(1m, () => read_file_bytes(file) is not none)
  set_disk_fault(:ok)
  meanwhile()
  process.wait_for_exit(1m)
}

test "a load leaves alone a store that's moved into its store's place" with scenarios {
  with_shop(() => {
    before = dumps_of("shop").map(output_of)
    _ = output_of("create live shop.schema")
    write_products("products.csv", "a")
    exit_code = interrupt("load live products.csv", "live/rows-0.run", () => {
      move_folder("live", "old")
      move_folder("shop", "live")
    })

    expect dumps_of("live").map(output_of) == before
    expect exit_code == 0 and output_of("dump old products") == read_file("products.csv")
  })
}

// Makes a folder `live` that this command can work on, and a store `next` that's unlike it.
fn make_live_and_next(command: Str) {
  for folder in ["live", "next", "old"] {
    main_host().run_function(() => io.remove_tree("./{folder}"))
  }

  if command.starts_with("create") {
    main_host().run_function(() => io.make_folders("live"))
  } else if command.starts_with("extract") {
    expect run_command("{command} --stop-after 1").exit_code == 3
  } else {
    _ = output_of("create live shop.schema")
    _ = output_of("load live products.csv")
  }

  _ = output_of("create next shop.schema")
  _ = output_of("load next products.b.csv")
}

fn replace_live() {
  move_folder("live", "old")
  move_folder("next", "live")
}

// What a command printed, and the files that it left in the two stores.
data Aftermath { outcome: CommandResult, files: List<(Text, List<u8>?)> }

fn aftermath(outcome: CommandResult) -> Aftermath {
  paths = files_in("old") + files_in("live")
  Aftermath { outcome, files: paths.map(path => (copy path, read_file_bytes(path))) }
}

test "a command keeps to one store, whenever another is moved into its place" with scenarios {
  set_time_limit(120s)
  command = each(
    "create live shop.schema",
    "load live products.a.csv --buffer 2",
    "load live products.a.csv products.a.csv --buffer 2",  // This one is refused, and rolls back.
    "extract live --from shop --plan ana.plan",
    "dump live products",
  )
  with_shop(() => {
    write_products("products.a.csv", "a")
    write_products("products.b.csv", "b")

    make_live_and_next(command)
    replace_live()
    if_moved_before = aftermath(run_command(command))

    make_live_and_next(command)
    undisturbed = run_command(command)
    replace_live()
    if_moved_after = aftermath(undisturbed)

    // A move just before any of its file operations has to act as one of those two.
    var operation = 1
    loop {
      make_live_and_next(command)
      (outcome, moved) =
        sim.pause_at_file_operation(operation, 1m, () => run_command(command), _ => replace_live())
      if moved is none { break }
      expect [if_moved_before, if_moved_after].has(aftermath(outcome))
      operation += 1
    }

    expect operation > 1
  })
}
