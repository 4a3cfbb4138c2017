// What survives when an extraction is killed, or its disk or its power fails. cuts.tests and
// traces.tests stop extractions that have cuts and masks.
import server/scenarios {
  CommandResult, power_loss, read_file_bytes, run_command, set_disk_fault, start_command, wait_for,
  write_file,
}
import ./fixtures { dumps_of, with_shop }
import ./helpers { batches_left, disk_changes, output_of, refusal, small_is_unfinished }

test "whatever stops an extraction, running it again gives the same rows" with scenarios {
  set_time_limit(120s)
  with_shop(() => {
    options = "--from shop --plan ana.plan --batch 3 --checkpoint 6 --buffer 1"
    summary = output_of("extract whole {options}")
    expected = dumps_of("whole").map(output_of)

    first_try = simulate(() => run_command("extract small {options}"))
    if first_try.exit_code == 0 { power_loss() }

    // A run that failed at its last commit leaves a finished copy, which a power cut may turn back
    // into an unfinished one. So each dump is judged by itself: it's right, or it's refused.
    unready = [refusal("small isn't a store"), refusal(small_is_unfinished)]
    for at, dump in dumps_of("small") {
      outcome = run_command(dump)
      expect outcome == CommandResult { stdout: expected[at] }
        or (first_try.exit_code != 0 and unready.has(outcome))
    }

    expect output_of("extract small {options}") == summary
    power_loss()
    expect dumps_of("small").map(output_of) == expected
  })
}

// Kills a command once it has replaced small's catalog this many times.
fn kill_after_commits(command: Str, count: Int) {
  set_disk_fault(:slow(1s))  // This leaves time to see each one.
  process = start_command(command)
  for _ in 0..count {
    before = read_file_bytes("small/catalog")
    wait_for(1m, () => read_file_bytes("small/catalog") != before)
  }

  process.signal(:kill)
  expect process.wait_for_exit(1m) != 0
  set_disk_fault(:ok)
}

const ana_and_orders = "start customers where id = 1 children of customers in orders (customer)"

test "a killed extraction keeps its work up to its last checkpoint" with scenarios {
  // Each of the four products takes a batch in each of the three stages. Ana's second batch finds
  // her three orders, which count as work too.
  (plan, checkpoints, kept) = each(
    ("start products", 0, 0),
    ("start products", 1, 3),
    ("start products", 2, 6),
    ("start products", 3, 9),
    (ana_and_orders, 1, 2),
  )
  with_shop(() => {
    write_file("plan", plan)
    options = "--from shop --plan plan --batch 1 --checkpoint 3"
    total = batches_left("extract whole {options}")

    // The first commit begins the copy.
    kill_after_commits("extract small {options}", 1 + checkpoints)
    expect batches_left("extract small {options}") == total - kept
    expect dumps_of("small").map(output_of) == dumps_of("whole").map(output_of)
  })
}

test "a plan with a start for each id writes no more often than one with a range" with scenarios {
  with_shop(() => {
    write_file("range.plan", "start orders where id < 100")
    write_file("list.plan", List.filled_by(100, id => "start orders where id = {id}\n").join(""))
    expect disk_changes("extract listed --from shop --plan list.plan")
      == disk_changes("extract ranged --from shop --plan range.plan")
    expect dumps_of("listed").map(output_of) == dumps_of("ranged").map(output_of)
  })
}
