// A schema, a plan or a CSV file may begin with a byte-order mark.
import io
import server/scenarios { CommandResult, main_host, read_file, run_command, write_file }
import ./fixtures { build_shop, dumps_of, with_example, with_shop }
import ./helpers { byte_order_mark, output_of, refusal }

fn add_mark(path: Str) {
  write_file(path, byte_order_mark + (read_file(path) else panic("that file is there")))
}

test "a schema and a plan may begin with a byte-order mark" with scenarios {
  with_shop(() => {
    expect run_command("extract small --from shop --plan ana.plan --stop-after 2").exit_code == 3
    add_mark("shop.schema")
    for _ in 0..each(1, 2) { add_mark("ana.plan") }
    build_shop("marked", "shop.schema")
    expect output_of("schema marked") == output_of("schema shop")

    // The copy was begun with no mark in either.
    expect output_of("extract small --from marked --plan ana.plan").starts_with("copied 12 rows\n")
  })
}

test "a byte-order mark takes no column, and in quotes it's an ordinary character" with scenarios {
  with_shop(() => {
    write_file("plan", "{byte_order_mark}start order")
    expect run_command("preview shop plan") == refusal("plan:1:7: there's no table named order")

    write_file("products.csv", "code,title\n\"{byte_order_mark}tea\",Marked\n")
    _ = output_of("load shop products.csv")
    write_file("plan", "{byte_order_mark}start products where code = '{byte_order_mark}tea'")
    _ = output_of("extract small --from shop --plan plan")
    expect output_of("dump small products") == read_file("products.csv")
  })
}

// Each of the files that the commands below read, of all three kinds.
const inputs: List<Text> = ["shop.schema", "ana.plan", "customers.csv", "products.csv"]

// Runs each command that reads a file of the user's, and those that print what was read from one.
fn outcomes_from_scratch() -> List<CommandResult> {
  for folder in ["shop", "small"] { main_host().run_function(() => io.remove_tree("./{folder}")) }

  commands: List<Text> = [
    "create shop shop.schema",
    "schema shop",
    "load shop customers.csv orders.csv lines.csv products.csv",
    "preview shop ana.plan",
    "extract small --from shop --plan ana.plan",
    "explain small products cup",
  ]
  (commands + dumps_of("small")).map(command => run_command(command))
}

type Unmarked = Text where not it.starts_with(byte_order_mark)

// Most edits near the start of a file make a mistake on its first line, where a mark could shift
// the column.
data Edit { has_comments: Bool, at: u8, removed: u8, inserted: Unmarked }

fn Edit.apply(self, source: Str) -> Text {
  kept = source.lines().filter(line => @has_comments or not line.starts_with("#")).join("\n")
  kept.first_bytes(@at) + @inserted + kept.last_bytes(max(kept.size - @at - @removed, 0))
}

test "any file, sound or not, acts the same with a byte-order mark" (choice: u8, change: Edit?)
    with scenarios {
  path = inputs[choice % inputs.size]
  with_example(() => {
    if change is some(made) {
      write_file(path, made.apply(read_file(path) else panic("the example has that file")))
    }

    unmarked = outcomes_from_scratch()
    add_mark(path)
    expect outcomes_from_scratch() == unmarked
  })
}
