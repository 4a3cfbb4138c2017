// A copy resumes only from the source and the plan that it was begun with.
import io
import server/scenarios {
  CommandResult, main_host, read_file, read_file_bytes, run_command, write_file,
}
import ./fixtures {
  build_bank, build_shop, cut_customers, dumps_of, masked_customers, masked_plan, tills_choices,
  tills_cuts, with_bank, with_people, with_shop, with_tills, write_products,
}
import ./helpers { catalog_of, output_of, refusal, small_is_unfinished }

const source_changed = "was begun from another source, or the source has changed"

test "a paused copy can't be used, and resumes only from the same source and plan" with scenarios {
  with_shop(() => {
    expect run_command("extract small --from shop --plan ana.plan --stop-after 2")
      == CommandResult {
        exit_code: 3,
        stdout: "paused with 3 rows found so far: run it again to resume\n",
      }

    unfinished = refusal(small_is_unfinished)
    expect run_command("dump small orders") == unfinished
    expect run_command("load small products.csv") == unfinished
    expect run_command("extract smaller --from small --plan ana.plan") == unfinished

    write_file("other.plan", "start customers")
    expect run_command("extract small --from shop --plan other.plan")
      == refusal("small was begun with another plan")

    // This store differs from the shop in one letter.
    write_file("products.csv", (read_file("products.csv") else "").replace("Blue", "Glue"))
    build_shop("twin", "shop.schema")
    changed = refusal("small {source_changed}")
    expect run_command("extract small --from twin --plan ana.plan") == changed

    summary = output_of("extract small --from shop --plan ana.plan")
    expect summary == output_of("extract whole --from shop --plan ana.plan")
    expect output_of("extract small --from shop --plan ana.plan") == summary
    expect dumps_of("small").map(output_of) == dumps_of("whole").map(output_of)

    write_products("products.csv", "a")
    _ = output_of("load shop products.csv")
    expect run_command("extract small --from shop --plan ana.plan") == changed
  })
}

test "a copy doesn't resume from a source with the same rows and another schema" with scenarios {
  with_shop(() => {
    schema = read_file("shop.schema") else panic("the example has that file")
    write_file(
      "loose.schema",
      schema.replace("reference (referrer) to customers", "index (referrer)"),
    )
    build_shop("loose", "loose.schema")
    expect read_file_bytes("loose/rows-0.run") == read_file_bytes("shop/rows-0.run")

    (first, second) = each(("loose", "shop"), ("shop", "loose"))
    expect run_command("extract small --from {first} --plan ana.plan --stop-after 5").exit_code == 3
    expect run_command("extract small --from {second} --plan ana.plan")
      == refusal("small {source_changed}")
    expect run_command("extract small --from {first} --plan ana.plan").exit_code == 0
  })
}

test "a copy doesn't resume once money has moved between two accounts" with scenarios {
  set_time_limit(120s)
  with_bank(() => {
    write_file("plan", "start accounts")
    options = "--plan plan --batch 1000"
    build_bank("bank", 5000, 19)
    expect run_command("extract small --from bank {options} --stop-after 11").exit_code == 3
    report = output_of("extract whole --from bank {options}")

    build_bank("bank", 5000, 2876)
    build_bank("rebuilt", 5000, 19)
    for made in ["small", "whole"] {
      expect run_command("extract {made} --from bank {options}")
        == refusal("{made} {source_changed}")
      expect output_of("extract {made} --from rebuilt {options}") == report
      expect output_of("dump {made} accounts") == read_file("accounts.csv")
    }
  })
}

test "a copy of an older store has its rows compared with a rebuilt one's" with scenarios {
  made = each("paused", "finished", "new")
  with_bank(() => {
    options = "--plan bank.plan --batch 20"
    if made == "new" {
      expect run_command("extract {made} --from older {options} --stop-after 8").exit_code == 3
    }

    // This balance has the bits of CRC-32C's polynomial, so the older checksums take it for 0.
    build_bank("other", 200, 19)
    accounts = read_file("accounts.csv") else panic("that file was just written")
    write_file("accounts.csv", accounts.replace("\n7,0\n", "\n7,{0xf176ec0501}\n"))
    older_root = catalog_of("older").rows.runs[0].layout.root
    main_host().run_function(() => io.remove_tree("older"))
    _ = output_of("create older bank.schema")
    _ = output_of("load older accounts.csv people.csv orders.csv")
    expect catalog_of("older").rows.runs[0].layout.root == older_root

    expect run_command("extract {made} --from older {options}")
      == refusal("{made} {source_changed}")
    expect output_of("extract {made} --from other {options}").starts_with("copied 31 rows\n")
  })
}

fn write_order_list(ids: [Int]) {
  write_file("list.plan", "start orders where id in ({ids.map(id => "{id}").join(", ")})")
}

test "a copy resumes with a list in another order, but not with other values" with scenarios {
  with_shop(() => {
    ids = List.filled_by(40, n => 2 * n)
    write_order_list(ids)
    expect run_command(
      "extract small --from shop --plan list.plan --batch 1 --stop-after 2"
    ).exit_code == 3

    for at, id in ids {
      others = ids[..at] + ids[at + 1..]
      for changed in [copy others, others + [id + 1], ids + [id + 1]] {
        write_order_list(changed)
        expect run_command("extract small --from shop --plan list.plan")
          == refusal("small was begun with another plan")
      }
    }

    write_order_list(ids.reversed() + ids[..3])
    _ = output_of("extract small --from shop --plan list.plan")
    _ = output_of("extract whole --from shop --plan list.plan")
    expect dumps_of("small").map(output_of) == dumps_of("whole").map(output_of)
  })
}

test "a copy resumes with its cuts in another place, but not with other cuts" with scenarios {
  with_tills(() => {
    begun = tills_cuts[..2]
    write_file("plan", "{tills_choices} {begun.join(" ")}")
    expect run_command("extract small --from tills --plan plan --stop-after 2").exit_code == 3
    for count in [0, 1, 3] {
      write_file("plan", "{tills_choices} {tills_cuts[..count].join(" ")}")
      expect run_command("extract small --from tills --plan plan")
        == refusal("small was begun with another plan")
    }

    write_file("plan", "{tills_choices} {begun.reversed().join(" ")}")
    expect run_command("extract small --from tills --plan plan")
      == refusal("small was begun with another plan")

    write_file("plan", "{begun[0]} {tills_choices} {begun[1]}")
    _ = output_of("extract small --from tills --plan plan")
    expect output_of("dump small customers") == cut_customers
  })
}

test "a copy resumes with its masks in another place, but not with other masks" with scenarios {
  with_people(masked_plan, () => {
    expect run_command(
      "extract small --from people --plan plan --batch 1 --stop-after 16"
    ).exit_code == 3
    masks = masked_plan.lines().filter(line => line.starts_with("mask"))
    rest = masked_plan.lines().filter(line => not line.starts_with("mask")).join(" ")
    others: List<Text> = [
      copy rest,
      "{rest} {masks[1..].join(" ")}",
      "{rest} {masks.reversed().join(" ")}",
      "{masked_plan} mask orders (note) with null",
      masked_plan.replace("x@test", "y@test"),
      masked_plan.replace("(born) with null", "(referrer) with null"),
    ]
    for other in others {
      write_file("plan", other)
      expect run_command("extract small --from people --plan plan")
        == refusal("small was begun with another plan")
    }

    write_file("plan", "{masks.join(" ")} {rest}")
    _ = output_of("extract small --from people --plan plan")
    expect output_of("dump small customers") == "{masked_customers}\n"
  })
}
