// However the lines of a schema or a plan end, a comment hides none of them.
import server/scenarios { CommandResult, read_file, run_command, write_file }
import ./fixtures { build_bank, order_explained, with_bank }
import ./helpers { files_in, output_of, refusal }

const lone_cr = "a CR in a comment needs an LF after it"

test "a comment can't swallow the lines that end in a lone CR" with scenarios {
  with_bank(() => {
    write_file("cr.plan", "start orders # all\rmask orders (buyer) with null\r")
    for command in ["preview older cr.plan", "extract small --from older --plan cr.plan"] {
      expect run_command(command) == refusal("cr.plan:1:19: {lone_cr}")
    }

    write_file("cr.schema", output_of("schema commented"))
    expect run_command("create small cr.schema") == refusal("cr.schema:1:48: {lone_cr}")
    expect files_in("small") == []
  })
}

test "a plan whose lines end in CR LF keeps all its cuts and masks" with scenarios {
  with_bank(() => {
    plan = read_file("bank.plan") else panic("the bank has that file")
    write_file("all.plan", plan.replace("where id < 30", "# every one").replace("\n", "\r\n"))
    build_bank("bank", 5000, 19)
    expect output_of("extract small --from bank --plan all.plan")
      == "copied 5,002 rows\nbatches of keys: 0 by lookups, 2 by scans\ncleared 3 references\n"
    expect output_of("explain small orders 1") == "{order_explained}\n"
  })
}

table LineEnd | written: Str {
  lf          | "\n"
  cr_lf       | "\r\n"
  cr          | "\r"
  cr_cr_lf    | "\r\r\n"
  lf_cr       | "\n\r"
}

type Remark = Text where not it.has('\n') and not it.has('\r')

data Ending { comment: Remark?, line_end: LineEnd }

// The quoted texts have what would be a comment with a lone CR anywhere else.
const plan_lines: List<Text> = [
  "start people where email != 'é # \r'",
  "start orders where buyer != '''#\r'''",
  "mask orders (buyer) with null",
]

const schema_lines: List<Text> = [`table a { id: int key (id) }`, `table b { id: int`, `key (id) }`]

// Makes a copy from this plan, or a store from this schema.
fn make_from(text: Str, store: Str, is_plan: Bool) -> CommandResult {
  write_file("{store}.txt", text)
  if is_plan {
    return run_command("extract {store} --from older --plan {store}.txt")
  }

  run_command("create {store} {store}.txt")
}

test "however its lines end, all of a file counts, or it's refused at a comment's lone CR" (
  endings: [Ending; 3],
) with scenarios {
  is_plan = each(true, false)
  lines = if is_plan { plan_lines } else { schema_lines }
  var text = "", first_lone_cr: Text? = none
  for at, ending in endings {
    text.add(lines[at])
    if ending.comment is some(remark) {
      text.add("#{remark}")
      if first_lone_cr is none and ending.line_end is :cr | :cr_cr_lf {
        so_far = text.split('\n').list()
        first_lone_cr = "{so_far.size}:{so_far[so_far.size - 1].char_count() + 1}"
      }
    }

    text.add(ending.line_end.written)
  }

  with_bank(() => {
    outcome = make_from(text, "drawn", is_plan)
    if first_lone_cr is some(position) {
      expect outcome == refusal("drawn.txt:{position}: {lone_cr}")
    } else {
      expect outcome == make_from(lines.join("\n"), "plain", is_plan)
      show = if is_plan { "summary" } else { "check" }
      expect output_of("{show} drawn") == output_of("{show} plain")
    }
  })
}
