// These tests run the real main on a simulated machine.
import server/scenarios { CommandResult, check_all_or_nothing, read_file, run_command, write_file }

const example = embed "../example/"

// Runs a scene on a machine that has the files of example/.
fn with_example(scene: fn()) { scenarios.run(main, autostart: false, files: example, scene) }

// Runs a command that has to succeed, and returns what it prints.
fn output_of(command: Str) -> Text {
  outcome = run_command(command)
  expect (outcome.exit_code, outcome.stderr[..]) == (0, "")
  outcome.stdout
}

fn refusal(message: Str) -> CommandResult {
  CommandResult { exit_code: 1, stderr: "excerpt: {message}\n" }
}

test "a store keeps its schema" with scenarios {
  with_example(() => {
    expect output_of("create shop shop.schema") == ""
    expect output_of("schema shop") == read_file("shop.schema")
  })
}

test "create refuses a bad schema, and a folder that's in use" with scenarios {
  with_example(() => {
    write_file("bad", "table t \{\n  id: float\n}")
    expect run_command("create shop bad") == refusal("bad:2:7: expected int or text")
    expect run_command("schema shop") == refusal("shop isn't a store")

    write_file("mine/letter", "Dear Ann")
    expect run_command("create mine shop.schema") == refusal("mine isn't empty")
    expect run_command("create").exit_code == 2
  })
}

test "whatever fails, a store is created completely or not at all" with scenarios {
  with_example(() => check_all_or_nothing("create shop shop.schema", reads: ["schema shop"]))
}
