// These tests run the real main on a simulated machine.
import io
import server/scenarios {
  CommandResult, main_host, read_file, read_file_bytes, run_command, write_file,
}
import ./commands/fixtures {
  build_bank, build_shop, dumps_of, order_explained, with_bank, with_example, with_shop,
}
import ./commands/helpers { byte_order_mark, catalog_of, files_in, output_of, refusal }

// Runs a scene on a machine that has the program and these files.
pub fn with_files(files: [(Str, [u8])], scene: fn()) {
  scenarios.run(main, autostart: false, files: files, scene)
}

fn add_mark(path: Str) {
  write_file(path, byte_order_mark + (read_file(path) else panic("that file is there")))
}

test "a schema and a plan may begin with a byte-order mark" with scenarios {
  with_shop(() => {
    expect run_command("extract small --from shop --plan ana.plan --stop-after 2").exit_code == 3
    add_mark("shop.schema")
    for _ in 0..each(1, 2) { add_mark("ana.plan") }
    build_shop("marked", "shop.schema")
    expect output_of("schema marked") == output_of("schema shop")

    // The copy was begun with no mark in either.
    expect output_of("extract small --from marked --plan ana.plan").starts_with("copied 12 rows\n")
  })
}

test "a byte-order mark takes no column, and in quotes it's an ordinary character" with scenarios {
  with_shop(() => {
    write_file("plan", "{byte_order_mark}start order")
    expect run_command("preview shop plan") == refusal("plan:1:7: there's no table named order")

    write_file("products.csv", "code,title\n\"{byte_order_mark}tea\",Marked\n")
    _ = output_of("load shop products.csv")
    write_file("plan", "{byte_order_mark}start products where code = '{byte_order_mark}tea'")
    _ = output_of("extract small --from shop --plan plan")
    expect output_of("dump small products") == read_file("products.csv")
  })
}

// Each of the files that the commands below read, of all three kinds.
const inputs: List<Text> = ["shop.schema", "ana.plan", "customers.csv", "products.csv"]

// Runs each command that reads a file of the user's, and those that print what was read from one.
fn outcomes_from_scratch() -> List<CommandResult> {
  for folder in ["shop", "small"] { main_host().run_function(() => io.remove_tree("./{folder}")) }

  commands: List<Text> = [
    "create shop shop.schema",
    "schema shop",
    "load shop customers.csv orders.csv lines.csv products.csv",
    "preview shop ana.plan",
    "extract small --from shop --plan ana.plan",
    "explain small products cup",
  ]
  (commands + dumps_of("small")).map(command => run_command(command))
}

type Unmarked = Text where not it.starts_with(byte_order_mark)

// Most edits near the start of a file make a mistake on its first line, where a mark could shift
// the column.
data Edit { has_comments: Bool, at: u8, removed: u8, inserted: Unmarked }

fn Edit.apply(self, source: Str) -> Text {
  kept = source.lines().filter(line => @has_comments or not line.starts_with("#")).join("\n")
  kept.first_bytes(@at) + @inserted + kept.last_bytes(max(kept.size - @at - @removed, 0))
}

test "any file, sound or not, acts the same with a byte-order mark" (choice: u8, change: Edit?)
    with scenarios {
  path = inputs[choice % inputs.size]
  with_example(() => {
    if change is some(made) {
      write_file(path, made.apply(read_file(path) else panic("the example has that file")))
    }

    unmarked = outcomes_from_scratch()
    add_mark(path)
    expect outcomes_from_scratch() == unmarked
  })
}

fn bank_contents(store: Str) -> List<Text> {
  ["accounts", "people", "orders"].map(table => output_of("dump {store} {table}"))
}

test "an older release's copy resumes from its source, even if that's rebuilt" with scenarios {
  made = each("paused", "finished")
  with_bank(() => {
    if each(false, true) { build_bank("older", 200, 19) }
    options = "--from older --plan bank.plan --batch 20"
    expect output_of("extract {made} {options} --stop-after 1")
      == output_of("extract whole {options}")
    expect bank_contents(made) == bank_contents("whole")
    expect output_of("summary {made}") == output_of("summary whole")
    expect output_of("check {made}") == "accounts: 29 rows\npeople: 0 rows\norders: 2 rows\n"
  })
}

test "an older release's store takes a load, and its damage is reported" with scenarios {
  with_bank(() => {
    build_bank("newer", 200, 19)
    count = each(1, 300)  // The larger load merges the older run away.
    write_file("accounts.csv", "id,balance\n" + List.filled_by(count, n => "{-n},7\n").join(""))
    for store in ["older", "newer"] { _ = output_of("load {store} accounts.csv") }
    expect bank_contents("older") == bank_contents("newer")
    expect output_of("check older") == output_of("check newer")

    path = "older/rows-{catalog_of("older").rows.runs[0].number}.run"
    var contents = read_file_bytes(path) else panic("the store has that file")
    contents[100] ^= 1
    write_file(path, contents)
    expect run_command("check older") == refusal("the store is damaged: {path}")
  })
}

test "an older release's store works, even with a lone CR in its schema's comment" with scenarios {
  with_bank(() => {
    write_file("plan", "start people")
    _ = output_of("load commented people.csv")
    expect run_command("extract small --from commented --plan plan --stop-after 1").exit_code == 3
    _ = output_of("extract small --from commented --plan plan")
    expect output_of("check small") == "people: 2 rows\n"
    expect output_of("schema small").contains("# all\rtable lost")
  })
}

const lone_cr = "a CR in a comment needs an LF after it"

test "a comment can't swallow the lines that end in a lone CR" with scenarios {
  with_bank(() => {
    write_file("cr.plan", "start orders # all\rmask orders (buyer) with null\r")
    for command in ["preview older cr.plan", "extract small --from older --plan cr.plan"] {
      expect run_command(command) == refusal("cr.plan:1:19: {lone_cr}")
    }

    write_file("cr.schema", output_of("schema commented"))
    expect run_command("create small cr.schema") == refusal("cr.schema:1:48: {lone_cr}")
    expect files_in("small") == []
  })
}

test "a plan whose lines end in CR LF keeps all its cuts and masks" with scenarios {
  with_bank(() => {
    plan = read_file("bank.plan") else panic("the bank has that file")
    write_file("all.plan", plan.replace("where id < 30", "# every one").replace("\n", "\r\n"))
    build_bank("bank", 5000, 19)
    expect output_of("extract small --from bank --plan all.plan")
      == "copied 5,002 rows\nbatches of keys: 0 by lookups, 2 by scans\ncleared 3 references\n"
    expect output_of("explain small orders 1") == "{order_explained}\n"
  })
}

table LineEnd | written: Str {
  lf          | "\n"
  cr_lf       | "\r\n"
  cr          | "\r"
  cr_cr_lf    | "\r\r\n"
  lf_cr       | "\n\r"
}

type Remark = Text where not it.has('\n') and not it.has('\r')

data Ending { comment: Remark?, line_end: LineEnd }

// The quoted texts have what would be a comment with a lone CR anywhere else.
const plan_lines: List<Text> = [
  "start people where email != 'é # \r'",
  "start orders where buyer != '''#\r'''",
  "mask orders (buyer) with null",
]

const schema_lines: List<Text> = [`table a { id: int key (id) }`, `table b { id: int`, `key (id) }`]

// Makes a copy from this plan, or a store from this schema.
fn make_from(text: Str, store: Str, is_plan: Bool) -> CommandResult {
  write_file("{store}.txt", text)
  if is_plan {
    return run_command("extract {store} --from older --plan {store}.txt")
  }

  run_command("create {store} {store}.txt")
}

test "however its lines end, all of a file counts, or it's refused at a comment's lone CR" (
  endings: [Ending; 3],
) with scenarios {
  is_plan = each(true, false)
  lines = if is_plan { plan_lines } else { schema_lines }
  var text = "", first_lone_cr: Text? = none
  for at, ending in endings {
    text.add(lines[at])
    if ending.comment is some(remark) {
      text.add("#{remark}")
      if first_lone_cr is none and ending.line_end is :cr | :cr_cr_lf {
        so_far = text.split('\n').list()
        first_lone_cr = "{so_far.size}:{so_far[so_far.size - 1].char_count() + 1}"
      }
    }

    text.add(ending.line_end.written)
  }

  with_bank(() => {
    outcome = make_from(text, "drawn", is_plan)
    if first_lone_cr is some(position) {
      expect outcome == refusal("drawn.txt:{position}: {lone_cr}")
    } else {
      expect outcome == make_from(lines.join("\n"), "plain", is_plan)
      show = if is_plan { "summary" } else { "check" }
      expect output_of("{show} drawn") == output_of("{show} plain")
    }
  })
}
