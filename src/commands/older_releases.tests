// The stores and copies that an older release made still open and resume. resuming.tests has one
// whose source has changed, and traces.tests one that holds a masked key.
import server/scenarios { read_file_bytes, run_command, write_file }
import ./fixtures { build_bank, with_bank }
import ./helpers { catalog_of, output_of, refusal }

fn bank_contents(store: Str) -> List<Text> {
  ["accounts", "people", "orders"].map(table => output_of("dump {store} {table}"))
}

test "an older release's copy resumes from its source, even if that's rebuilt" with scenarios {
  made = each("paused", "finished")
  with_bank(() => {
    if each(false, true) { build_bank("older", 200, 19) }
    options = "--from older --plan bank.plan --batch 20"
    expect output_of("extract {made} {options} --stop-after 1")
      == output_of("extract whole {options}")
    expect bank_contents(made) == bank_contents("whole")
    expect output_of("summary {made}") == output_of("summary whole")
    expect output_of("check {made}") == "accounts: 29 rows\npeople: 0 rows\norders: 2 rows\n"
  })
}

test "an older release's store takes a load, and its damage is reported" with scenarios {
  with_bank(() => {
    build_bank("newer", 200, 19)
    count = each(1, 300)  // The larger load merges the older run away.
    write_file("accounts.csv", "id,balance\n" + List.filled_by(count, n => "{-n},7\n").join(""))
    for store in ["older", "newer"] { _ = output_of("load {store} accounts.csv") }
    expect bank_contents("older") == bank_contents("newer")
    expect output_of("check older") == output_of("check newer")

    path = "older/rows-{catalog_of("older").rows.runs[0].number}.run"
    var contents = read_file_bytes(path) else panic("the store has that file")
    contents[100] ^= 1
    write_file(path, contents)
    expect run_command("check older") == refusal("the store is damaged: {path}")
  })
}

test "an older release's store works, even with a lone CR in its schema's comment" with scenarios {
  with_bank(() => {
    write_file("plan", "start people")
    _ = output_of("load commented people.csv")
    expect run_command("extract small --from commented --plan plan --stop-after 1").exit_code == 3
    _ = output_of("extract small --from commented --plan plan")
    expect output_of("check small") == "people: 2 rows\n"
    expect output_of("schema small").contains("# all\rtable lost")
  })
}
