// These tests run the real main on a simulated machine.
import io
import server/scenarios {
  CommandResult, main_host, power_loss, read_file, read_file_bytes, run_command, write_file,
}
import ./values { Value }
import ./commands/fixtures {
  build_bank, build_shop, cut_customers, dumps_of, letters_plan, masked_customers, masked_cut_plan,
  masked_plan, order_explained, people_csv, tills_choices, tills_cuts, with_bank, with_example,
  with_letters, with_people, with_shop, with_tills,
}
import ./commands/helpers {
  batches_left, byte_order_mark, catalog_of, files_in, keys_in, output_of, refusal,
  small_is_unfinished, traces_in,
}

// Runs a scene on a machine that has the program and these files.
pub fn with_files(files: [(Str, [u8])], scene: fn()) {
  scenarios.run(main, autostart: false, files: files, scene)
}

fn add_mark(path: Str) {
  write_file(path, byte_order_mark + (read_file(path) else panic("that file is there")))
}

test "a schema and a plan may begin with a byte-order mark" with scenarios {
  with_shop(() => {
    expect run_command("extract small --from shop --plan ana.plan --stop-after 2").exit_code == 3
    add_mark("shop.schema")
    for _ in 0..each(1, 2) { add_mark("ana.plan") }
    build_shop("marked", "shop.schema")
    expect output_of("schema marked") == output_of("schema shop")

    // The copy was begun with no mark in either.
    expect output_of("extract small --from marked --plan ana.plan").starts_with("copied 12 rows\n")
  })
}

test "a byte-order mark takes no column, and in quotes it's an ordinary character" with scenarios {
  with_shop(() => {
    write_file("plan", "{byte_order_mark}start order")
    expect run_command("preview shop plan") == refusal("plan:1:7: there's no table named order")

    write_file("products.csv", "code,title\n\"{byte_order_mark}tea\",Marked\n")
    _ = output_of("load shop products.csv")
    write_file("plan", "{byte_order_mark}start products where code = '{byte_order_mark}tea'")
    _ = output_of("extract small --from shop --plan plan")
    expect output_of("dump small products") == read_file("products.csv")
  })
}

// Each of the files that the commands below read, of all three kinds.
const inputs: List<Text> = ["shop.schema", "ana.plan", "customers.csv", "products.csv"]

// Runs each command that reads a file of the user's, and those that print what was read from one.
fn outcomes_from_scratch() -> List<CommandResult> {
  for folder in ["shop", "small"] { main_host().run_function(() => io.remove_tree("./{folder}")) }

  commands: List<Text> = [
    "create shop shop.schema",
    "schema shop",
    "load shop customers.csv orders.csv lines.csv products.csv",
    "preview shop ana.plan",
    "extract small --from shop --plan ana.plan",
    "explain small products cup",
  ]
  (commands + dumps_of("small")).map(command => run_command(command))
}

type Unmarked = Text where not it.starts_with(byte_order_mark)

// Most edits near the start of a file make a mistake on its first line, where a mark could shift
// the column.
data Edit { has_comments: Bool, at: u8, removed: u8, inserted: Unmarked }

fn Edit.apply(self, source: Str) -> Text {
  kept = source.lines().filter(line => @has_comments or not line.starts_with("#")).join("\n")
  kept.first_bytes(@at) + @inserted + kept.last_bytes(max(kept.size - @at - @removed, 0))
}

test "any file, sound or not, acts the same with a byte-order mark" (choice: u8, change: Edit?)
    with scenarios {
  path = inputs[choice % inputs.size]
  with_example(() => {
    if change is some(made) {
      write_file(path, made.apply(read_file(path) else panic("the example has that file")))
    }

    unmarked = outcomes_from_scratch()
    add_mark(path)
    expect outcomes_from_scratch() == unmarked
  })
}

const cut_report =
  "copied 9 rows\nbatches of keys: 2 by lookups, 4 by scans\ncleared 5 references\n"

// Order 13 has a till and no shop, so it refers to no till.
const cut_orders = "id,customer,shop,till\n10,1,7,\n11,1,9,2\n13,2,,5\n"

test "a cut reference is cleared unless its row is copied for another reason" with scenarios {
  with_tills(() => {
    expect output_of("extract small --from tills --plan tills.plan") == cut_report
    expect output_of("dump small customers") == cut_customers
    expect output_of("dump small orders") == cut_orders
    expect output_of("check small")
      == "customers: 3 rows\norders: 3 rows\nshops: 2 rows\ntills: 1 row\n"

    write_file(
      "plan",
      "start customers where id = 3 children of customers in customers (referrer) start orders where till is null",
    )
    _ = output_of("extract again --from small --plan plan")
    expect keys_in("again", "customers") == "1 3" and keys_in("again", "orders") == "10"
  })
}

test "preview prints nothing for a cut, but refuses a bad one" with scenarios {
  with_tills(() => {
    write_file("plan", tills_choices)
    expect output_of("preview tills tills.plan") == output_of("preview tills plan")

    write_file("shared.plan", "start orders\ncut orders (shop) to shops\n")
    expect run_command("preview tills shared.plan") == refusal(
      "shared.plan:2:13: a cut needs a column that may be null and belongs to no other reference"
    )
  })
}

test "starts and children go by the source's values, even in a cut reference" with scenarios {
  with_tills(() => {
    write_file(
      "plan",
      """
        {tills_cuts.join(" ")}
        start customers where referrer = 4 and last_order = 14
        children of customers in customers (referrer)
        """,
    )
    _ = output_of("extract small --from tills --plan plan")
    expect output_of("dump small customers") == "id,name,referrer,last_order\n1,Ana,3,\n3,Cole,,\n"
  })
}

const cole_explained = """
  customers (3) is required by shops (7), which refers to it in (owner)
  shops (7) is required by orders (10), which refers to it in (shop)
  orders (10) is a child of customers (1), by: children of customers in orders (customer) limit 2
  customers (1) matches: start customers where id in (1, 2)
  customers (3) referred to orders (14), cleared by: cut customers (last_order) to orders
  customers (3) referred to customers (4), cleared by: cut customers (referrer) to customers
  """

const cut_summary = """
  start customers where id in (1, 2): 2 rows
  start tills where number = 2: 1 row
  start customers where id = 99: 0 rows
  children of customers in orders (customer) limit 2: 3 rows
  required by orders (shop) to shops: 2 rows
  required by shops (owner) to customers: 1 row
  cut customers (last_order) to orders: 2 cleared
  cut customers (referrer) to customers: 2 cleared
  cut orders (shop, till) to tills: 1 cleared
  """

test "a copy says what was cleared, after a load and without its source" with scenarios {
  with_tills(() => {
    _ = output_of("extract small --from tills --plan tills.plan")
    if each(false, true) {
      write_file("orders.csv", "id,customer,shop,till\n14,3,,\n")
      _ = output_of("load small orders.csv")
      expect output_of("explain small orders 14") == "orders (14) was loaded after the extraction\n"
    }

    expect output_of("extract small --from tills --plan tills.plan") == cut_report
    main_host().run_function(() => io.remove_tree("tills"))
    expect output_of("dump small customers") == cut_customers
    expect output_of("explain small customers 3") == "{cole_explained}\n"
    expect output_of("summary small") == "{cut_summary}\n"
  })
}

test "a cut is reported even if it clears one reference, or none" with scenarios {
  (condition, count, amount) =
    each(("id = 1", 1, "1 reference"), ("id > 0", 0, "0 references"), ("id = 0", 0, "0 references"))
  with_tills(() => {
    write_file("plan", "start customers where {condition} {tills_cuts[1]}")
    expect output_of("extract small --from tills --plan plan").lines()[2..] == ["cleared {amount}"]
    expect output_of("summary small").ends_with("\n{tills_cuts[1]}: {count} cleared\n")

    // A copy of the copy has nothing left to clear.
    expect output_of("extract again --from small --plan plan").ends_with("\ncleared 0 references\n")
  })
}

test "the record of cleared references keeps no run that was merged away" with scenarios {
  with_tills(() => {
    _ = output_of("extract small --from tills --plan tills.plan --batch 1 --checkpoint 1")
    catalog = catalog_of("small")
    expect catalog.cleared.next_number > catalog.cleared.runs.size
    expect files_in("small").size
      == 1 + catalog.rows.runs.size + catalog.work.reasons.runs.size + catalog.cleared.runs.size
  })
}

test "whatever stops an extraction with cuts, each reference is cleared and counted once"
    with scenarios {
  set_time_limit(120s)
  with_tills(() => {
    options = "--from tills --plan tills.plan --batch 3 --checkpoint 3 --buffer 1"
    report = output_of("extract whole {options}")

    // This leaves the last batch of stage 3, and the three of stage 4.
    earlier = batches_left("extract counted {options}") - 4
    expect run_command("extract small {options} --stop-after {earlier}").exit_code == 3
    if simulate(() => run_command("extract small {options}")).exit_code == 0 { power_loss() }

    expect output_of("extract small {options}") == report
    power_loss()
    expect output_of("dump small customers") == cut_customers
    expect output_of("dump small orders") == cut_orders
    expect output_of("explain small customers 3") == "{cole_explained}\n"
    expect output_of("summary small") == "{cut_summary}\n"
  })
}

test "a mask replaces all but the nulls, in chosen rows and required ones" with scenarios {
  with_people(masked_plan, () => {
    expect output_of("extract small --from people --plan plan")
      == "copied 8 rows\nbatches of keys: 1 by lookups, 4 by scans\n"
    expect output_of("dump small customers") == "{masked_customers}\n"
    expect output_of("dump small orders")
      == "id,customer,note\n10,1,ring twice\n11,2,leave with Dee\n12,2,gift\n"
    expect output_of("check small") == "customers: 5 rows\norders: 3 rows\n"
    expect output_of("dump people customers") == "{people_csv}\n"
  })
}

test "masks work beside cuts" with scenarios {
  with_people(masked_cut_plan, () => {
    expect output_of("extract small --from people --plan plan")
      == "copied 4 rows\nbatches of keys: 0 by lookups, 3 by scans\ncleared 1 reference\n"
    expect output_of("dump small customers")
      == "id,name,email,born,referrer\n2,Bo,,2000,4\n4,Dee,\"\",2000,\n"
    expect output_of("dump small orders") == "id,customer,note\n11,2,\"\"\n13,4,\n"
  })
}

test "a bad mask is refused with its position, before a copy is begun" with scenarios {
  with_people("start customers\nmask customers (name) with null\n", () => {
    refused = refusal("plan:2:28: name can't be null")
    expect run_command("preview people plan") == refused
    expect run_command("extract small --from people --plan plan") == refused
      and files_in("small") == []
  })
}

test "preview, extract and explain print what they would without masks" with scenarios {
  plan = each(masked_plan, masked_cut_plan) + "\nmask customers (referrer) with null"
  with_people(plan, () => {
    write_file("bare.plan", plan.lines().filter(line => not line.starts_with("mask")).join("\n"))
    expect output_of("preview people plan") == output_of("preview people bare.plan")
    expect output_of("extract small --from people --plan plan")
      == output_of("extract bare --from people --plan bare.plan")
    for table in ["customers", "orders"] {
      for id in keys_in("bare", table).words() {
        // All that differs is the one reference that's both cleared and masked.
        expect output_of("explain small {table} {id}")
          == output_of("explain bare {table} {id}")
            .replace("referred to customers (5)", "referred to a row of customers")
      }
    }
  })
}

test "rows that are loaded into a copy aren't masked, even in a copy of that" with scenarios {
  with_people(masked_plan, () => {
    _ = output_of("extract small --from people --plan plan")
    gus = "7,Gus,gus@mail.example,1960,1"
    write_file("customers.csv", "id,name,email,born,referrer\n{gus}\n")
    _ = output_of("load small customers.csv")
    _ = output_of("extract small --from people --plan plan")
    write_file("all.plan", "start customers")
    _ = output_of("extract again --from small --plan all.plan")
    expect output_of("dump small customers") == "{masked_customers}\n{gus}\n"
    expect output_of("dump again customers") == "{masked_customers}\n{gus}\n"
  })
}

test "summary ends with the masks, in the plan's order" with scenarios {
  with_people(masked_cut_plan, () => {
    _ = output_of("extract small --from people --plan plan")
    expect output_of("summary small").lines() == [
      "start customers where born < 1988: 2 rows",
      "children of customers in orders (customer) limit 1: 2 rows",
      "cut customers (referrer) to customers: 1 cleared",
      "mask orders (note) with ''",
      "mask customers (born) with 2000",
    ]
  })
}

test "summary lists a mask even if it changed nothing, and on one line" with scenarios {
  start = "start customers where id = 5"
  with_people(
    "mask orders(note)with'O''\nNeil' {start} mask customers (referrer) with null",
    () => {
      _ = output_of("extract small --from people --plan plan")
      expect output_of("summary small").lines() == [
        "{start}: 1 row",
        printf.replace_control_chars("mask orders (note) with 'O''\nNeil'"),
        "mask customers (referrer) with null",
      ]
    },
  )
}

const dee_and_orders = "start customers where id = 4 children of customers in orders (customer)"

test "a reference may be masked with a row that's copied, even as a required one" with scenarios {
  with_people("{dee_and_orders} mask orders (customer) with 5", () => {
    _ = output_of("extract small --from people --plan plan")
    expect output_of("dump small orders") == "id,customer,note\n13,5,\n"
    expect output_of("check small") == "customers: 2 rows\norders: 1 row\n"
  })
}

test "a mask that refers to a row which the source lacks is refused at once" with scenarios {
  with_people("{dee_and_orders}\nmask orders (customer) with 0", () => {
    refused = refusal("plan:2:29: this mask refers to customers (0), which isn't in the source")
    expect run_command("preview people plan") == refused
    expect run_command("extract small --from people --plan plan") == refused
      and files_in("small") == []
  })
}

test "a copy is never finished if a mask refers to a row that it lacks" with scenarios {
  with_people("{dee_and_orders} mask orders (note) with 'x'\nmask orders (customer) with 6", () => {
    for _ in 0..2 {
      expect run_command("extract small --from people --plan plan --checkpoint 1") == refusal(
        "plan:2:29: with this mask, orders (13) refers to customers (6), which isn't there"
      )
      expect run_command("dump small orders") == refusal(small_is_unfinished)
    }
  })
}

test "a reference that's both cut and masked stays null where it's cleared" with scenarios {
  with_people("{masked_cut_plan} mask customers (referrer) with 2", () => {
    expect output_of("extract small --from people --plan plan").ends_with("\ncleared 1 reference\n")
    expect output_of("dump small customers")
      == "id,name,email,born,referrer\n2,Bo,,2000,2\n4,Dee,\"\",2000,\n"
  })
}

test "a mask on a column that two references share has to suit both" with scenarios {
  with_tills(() => {
    write_file(
      "plan",
      "start orders where id = 10 start shops start tills\nmask orders (shop) with 8",
    )
    _ = output_of("extract suited --from tills --plan plan")
    expect output_of("dump suited orders").contains("\n10,1,8,1\n")

    write_file(
      "plan",
      "start orders where id = 10 start shops start tills\nmask orders (shop) with 9",
    )
    expect run_command("extract small --from tills --plan plan")
      == refusal("plan:2:25: with this mask, orders (10) refers to tills (9, 1), which isn't there")
  })
}

test "whatever stops an extraction, no file of the finished copy has what a mask replaced"
    with scenarios {
  set_time_limit(120s)
  cut = each("", "cut customers (referrer) to customers")
  real: List<Value> = [
    :text("Ana"),
    :text("Cole"),
    :text("ana@mail.example"),
    :text("cole@mail.example"),
    :int(1990),
    :int(2001),
  ]
  masks = masked_plan.lines().filter(line => line.starts_with("mask")).join(" ")
  with_people("start customers where id <= 5 {masks} {cut}", () => {
    expect traces_in("people", real) == real
    command = "extract small --from people --plan plan --batch 2 --checkpoint 4 --buffer 1"
    if simulate(() => run_command(command)).exit_code == 0 { power_loss() }

    _ = output_of(command)
    expect output_of("dump small customers") == "{masked_customers}\n"
    expect traces_in("small", real) == []
  })
}

test "a copy's indexes have its masked values, and not the real ones" with scenarios {
  with_people(masked_plan, () => {
    lines = List.filled_by(200, n => "{100 + n},N{n},n{n}@mail.example,{1800 + n},\n")
    write_file("customers.csv", "id,name,email,born,referrer\n{lines.join("")}")
    _ = output_of("load people customers.csv")
    write_file(
      "plan",
      "start customers mask customers (email) with 'x' mask customers (born) with 7",
    )
    _ = output_of("extract small --from people --plan plan")

    write_file(
      "search.plan",
      "start customers where email = 'n5@mail.example' start customers where born = 1805 start customers where born = 7 and name = 'N5'",
    )
    expect output_of("preview small search.plan").lines().map(line => line.cut(':').1) == [
      " look up 0 of 206 rows by the index on (email)",
      " look up 0 of 206 rows by the index on (born, name)",
      " look up 1 of 206 rows by the index on (born, name)",
    ]
    _ = output_of("extract again --from small --plan search.plan")
    expect output_of("dump again customers") == "id,name,email,born,referrer\n105,N5,x,7,\n"
  })
}

fn bank_contents(store: Str) -> List<Text> {
  ["accounts", "people", "orders"].map(table => output_of("dump {store} {table}"))
}

test "an older release's copy resumes from its source, even if that's rebuilt" with scenarios {
  made = each("paused", "finished")
  with_bank(() => {
    if each(false, true) { build_bank("older", 200, 19) }
    options = "--from older --plan bank.plan --batch 20"
    expect output_of("extract {made} {options} --stop-after 1")
      == output_of("extract whole {options}")
    expect bank_contents(made) == bank_contents("whole")
    expect output_of("summary {made}") == output_of("summary whole")
    expect output_of("check {made}") == "accounts: 29 rows\npeople: 0 rows\norders: 2 rows\n"
  })
}

test "an older release's store takes a load, and its damage is reported" with scenarios {
  with_bank(() => {
    build_bank("newer", 200, 19)
    count = each(1, 300)  // The larger load merges the older run away.
    write_file("accounts.csv", "id,balance\n" + List.filled_by(count, n => "{-n},7\n").join(""))
    for store in ["older", "newer"] { _ = output_of("load {store} accounts.csv") }
    expect bank_contents("older") == bank_contents("newer")
    expect output_of("check older") == output_of("check newer")

    path = "older/rows-{catalog_of("older").rows.runs[0].number}.run"
    var contents = read_file_bytes(path) else panic("the store has that file")
    contents[100] ^= 1
    write_file(path, contents)
    expect run_command("check older") == refusal("the store is damaged: {path}")
  })
}

test "an older release's store works, even with a lone CR in its schema's comment" with scenarios {
  with_bank(() => {
    write_file("plan", "start people")
    _ = output_of("load commented people.csv")
    expect run_command("extract small --from commented --plan plan --stop-after 1").exit_code == 3
    _ = output_of("extract small --from commented --plan plan")
    expect output_of("check small") == "people: 2 rows\n"
    expect output_of("schema small").contains("# all\rtable lost")
  })
}

test "a copy doesn't keep an address that's both cleared and masked" with scenarios {
  with_bank(() => {
    expect output_of("extract small --from older --plan bank.plan")
      == "copied 31 rows\nbatches of keys: 0 by lookups, 2 by scans\ncleared 3 references\n"
    expect output_of("explain small orders 1") == "{order_explained}\n"
    expect traces_in("small", [:text("ana@mail.example"), :text("shop@mail.example")])
      == [:text("shop@mail.example")]

    // An older release's copy has the address in its files, but it isn't shown.
    expect output_of("explain finished orders 1") == "{order_explained}\n"
  })
}

type LetterColumn = town | street | door | sender | note

test "a copy keeps what a cleared reference held just if none of its columns is masked" (
  is_null_by_column: Map<LetterColumn, Bool>,
) with scenarios {
  masks = is_null_by_column.map((column, is_null) => {
    "mask letters ({column.name}) with {if is_null { "null" } else { "'Bath'" }}\n"
  })

  hides_home = [LetterColumn.town, :street, :door].any(column => is_null_by_column.has(column))
  hides_sender = is_null_by_column.has(:sender)
  with_letters(masks.join("") + letters_plan, () => {
    expect output_of("extract small --from post --plan plan --batch 1 --checkpoint 1")
      .ends_with("\ncleared 4 references\n")
    expect traces_in("small", [:text("Mill Lane"), :text("Rose Cottage")]).is_empty() == hides_home
    expect traces_in("small", [:text("ana@mail.example")]).is_empty() == hides_sender

    home = if hides_home { "a row of homes" } else { "homes ('Bath', 'Mill Lane', 'Rose Cottage')" }
    sender = if hides_sender { "a row of people" } else { "people ('ana@mail.example')" }
    expect output_of("explain small letters 1").lines()[1..] == [
      "letters (1) referred to {home}, cleared by: cut letters (town, street, door) to homes",
      "letters (1) referred to {sender}, cleared by: cut letters (sender) to people",
    ]
  })
}

test "whatever stops an extraction, the finished copy has no key that's cleared and masked"
    with scenarios {
  set_time_limit(120s)
  masks = "mask letters (door) with 'x' mask letters (sender) with null"
  with_letters("{letters_plan} {masks}", () => {
    command = "extract small --from post --plan plan --batch 1 --checkpoint 1"
    if simulate(() => run_command(command)).exit_code != 0 { _ = output_of(command) }

    power_loss()
    held: List<Value> = [:text("Mill Lane"), :text("Rose Cottage"), :text("ana@mail.example")]
    expect traces_in("post", held) == held and traces_in("small", held) == []
  })
}

const lone_cr = "a CR in a comment needs an LF after it"

test "a comment can't swallow the lines that end in a lone CR" with scenarios {
  with_bank(() => {
    write_file("cr.plan", "start orders # all\rmask orders (buyer) with null\r")
    for command in ["preview older cr.plan", "extract small --from older --plan cr.plan"] {
      expect run_command(command) == refusal("cr.plan:1:19: {lone_cr}")
    }

    write_file("cr.schema", output_of("schema commented"))
    expect run_command("create small cr.schema") == refusal("cr.schema:1:48: {lone_cr}")
    expect files_in("small") == []
  })
}

test "a plan whose lines end in CR LF keeps all its cuts and masks" with scenarios {
  with_bank(() => {
    plan = read_file("bank.plan") else panic("the bank has that file")
    write_file("all.plan", plan.replace("where id < 30", "# every one").replace("\n", "\r\n"))
    build_bank("bank", 5000, 19)
    expect output_of("extract small --from bank --plan all.plan")
      == "copied 5,002 rows\nbatches of keys: 0 by lookups, 2 by scans\ncleared 3 references\n"
    expect output_of("explain small orders 1") == "{order_explained}\n"
  })
}

table LineEnd | written: Str {
  lf          | "\n"
  cr_lf       | "\r\n"
  cr          | "\r"
  cr_cr_lf    | "\r\r\n"
  lf_cr       | "\n\r"
}

type Remark = Text where not it.has('\n') and not it.has('\r')

data Ending { comment: Remark?, line_end: LineEnd }

// The quoted texts have what would be a comment with a lone CR anywhere else.
const plan_lines: List<Text> = [
  "start people where email != 'é # \r'",
  "start orders where buyer != '''#\r'''",
  "mask orders (buyer) with null",
]

const schema_lines: List<Text> = [`table a { id: int key (id) }`, `table b { id: int`, `key (id) }`]

// Makes a copy from this plan, or a store from this schema.
fn make_from(text: Str, store: Str, is_plan: Bool) -> CommandResult {
  write_file("{store}.txt", text)
  if is_plan {
    return run_command("extract {store} --from older --plan {store}.txt")
  }

  run_command("create {store} {store}.txt")
}

test "however its lines end, all of a file counts, or it's refused at a comment's lone CR" (
  endings: [Ending; 3],
) with scenarios {
  is_plan = each(true, false)
  lines = if is_plan { plan_lines } else { schema_lines }
  var text = "", first_lone_cr: Text? = none
  for at, ending in endings {
    text.add(lines[at])
    if ending.comment is some(remark) {
      text.add("#{remark}")
      if first_lone_cr is none and ending.line_end is :cr | :cr_cr_lf {
        so_far = text.split('\n').list()
        first_lone_cr = "{so_far.size}:{so_far[so_far.size - 1].char_count() + 1}"
      }
    }

    text.add(ending.line_end.written)
  }

  with_bank(() => {
    outcome = make_from(text, "drawn", is_plan)
    if first_lone_cr is some(position) {
      expect outcome == refusal("drawn.txt:{position}: {lone_cr}")
    } else {
      expect outcome == make_from(lines.join("\n"), "plain", is_plan)
      show = if is_plan { "summary" } else { "check" }
      expect output_of("{show} drawn") == output_of("{show} plain")
    }
  })
}
