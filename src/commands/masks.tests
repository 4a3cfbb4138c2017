// Which values a mask replaces, and which masks are refused. traces.tests looks for what's left of
// the real values.
import printf
import server/scenarios { run_command, write_file }
import ./fixtures {
  masked_customers, masked_cut_plan, masked_plan, people_csv, with_people, with_tills,
}
import ./helpers { files_in, keys_in, output_of, refusal, small_is_unfinished }

test "a mask replaces all but the nulls, in chosen rows and required ones" with scenarios {
  with_people(masked_plan, () => {
    expect output_of("extract small --from people --plan plan")
      == "copied 8 rows\nbatches of keys: 1 by lookups, 4 by scans\n"
    expect output_of("dump small customers") == "{masked_customers}\n"
    expect output_of("dump small orders")
      == "id,customer,note\n10,1,ring twice\n11,2,leave with Dee\n12,2,gift\n"
    expect output_of("check small") == "customers: 5 rows\norders: 3 rows\n"
    expect output_of("dump people customers") == "{people_csv}\n"
  })
}

test "masks work beside cuts" with scenarios {
  with_people(masked_cut_plan, () => {
    expect output_of("extract small --from people --plan plan")
      == "copied 4 rows\nbatches of keys: 0 by lookups, 3 by scans\ncleared 1 reference\n"
    expect output_of("dump small customers")
      == "id,name,email,born,referrer\n2,Bo,,2000,4\n4,Dee,\"\",2000,\n"
    expect output_of("dump small orders") == "id,customer,note\n11,2,\"\"\n13,4,\n"
  })
}

test "a reference that's both cut and masked stays null where it's cleared" with scenarios {
  with_people("{masked_cut_plan} mask customers (referrer) with 2", () => {
    expect output_of("extract small --from people --plan plan").ends_with("\ncleared 1 reference\n")
    expect output_of("dump small customers")
      == "id,name,email,born,referrer\n2,Bo,,2000,2\n4,Dee,\"\",2000,\n"
  })
}

test "preview, extract and explain print what they would without masks" with scenarios {
  plan = each(masked_plan, masked_cut_plan) + "\nmask customers (referrer) with null"
  with_people(plan, () => {
    write_file("bare.plan", plan.lines().filter(line => not line.starts_with("mask")).join("\n"))
    expect output_of("preview people plan") == output_of("preview people bare.plan")
    expect output_of("extract small --from people --plan plan")
      == output_of("extract bare --from people --plan bare.plan")
    for table in ["customers", "orders"] {
      for id in keys_in("bare", table).words() {
        // All that differs is the one reference that's both cleared and masked.
        expect output_of("explain small {table} {id}")
          == output_of("explain bare {table} {id}")
            .replace("referred to customers (5)", "referred to a row of customers")
      }
    }
  })
}

test "rows that are loaded into a copy aren't masked, even in a copy of that" with scenarios {
  with_people(masked_plan, () => {
    _ = output_of("extract small --from people --plan plan")
    gus = "7,Gus,gus@mail.example,1960,1"
    write_file("customers.csv", "id,name,email,born,referrer\n{gus}\n")
    _ = output_of("load small customers.csv")
    _ = output_of("extract small --from people --plan plan")
    write_file("all.plan", "start customers")
    _ = output_of("extract again --from small --plan all.plan")
    expect output_of("dump small customers") == "{masked_customers}\n{gus}\n"
    expect output_of("dump again customers") == "{masked_customers}\n{gus}\n"
  })
}

test "summary ends with the masks, in the plan's order" with scenarios {
  with_people(masked_cut_plan, () => {
    _ = output_of("extract small --from people --plan plan")
    expect output_of("summary small").lines() == [
      "start customers where born < 1988: 2 rows",
      "children of customers in orders (customer) limit 1: 2 rows",
      "cut customers (referrer) to customers: 1 cleared",
      "mask orders (note) with ''",
      "mask customers (born) with 2000",
    ]
  })
}

test "summary lists a mask even if it changed nothing, and on one line" with scenarios {
  start = "start customers where id = 5"
  with_people(
    "mask orders(note)with'O''\nNeil' {start} mask customers (referrer) with null",
    () => {
      _ = output_of("extract small --from people --plan plan")
      expect output_of("summary small").lines() == [
        "{start}: 1 row",
        printf.replace_control_chars("mask orders (note) with 'O''\nNeil'"),
        "mask customers (referrer) with null",
      ]
    },
  )
}

test "a bad mask is refused with its position, before a copy is begun" with scenarios {
  with_people("start customers\nmask customers (name) with null\n", () => {
    refused = refusal("plan:2:28: name can't be null")
    expect run_command("preview people plan") == refused
    expect run_command("extract small --from people --plan plan") == refused
      and files_in("small") == []
  })
}

const dee_and_orders = "start customers where id = 4 children of customers in orders (customer)"

test "a reference may be masked with a row that's copied, even as a required one" with scenarios {
  with_people("{dee_and_orders} mask orders (customer) with 5", () => {
    _ = output_of("extract small --from people --plan plan")
    expect output_of("dump small orders") == "id,customer,note\n13,5,\n"
    expect output_of("check small") == "customers: 2 rows\norders: 1 row\n"
  })
}

test "a mask that refers to a row which the source lacks is refused at once" with scenarios {
  with_people("{dee_and_orders}\nmask orders (customer) with 0", () => {
    refused = refusal("plan:2:29: this mask refers to customers (0), which isn't in the source")
    expect run_command("preview people plan") == refused
    expect run_command("extract small --from people --plan plan") == refused
      and files_in("small") == []
  })
}

test "a copy is never finished if a mask refers to a row that it lacks" with scenarios {
  with_people("{dee_and_orders} mask orders (note) with 'x'\nmask orders (customer) with 6", () => {
    for _ in 0..2 {
      expect run_command("extract small --from people --plan plan --checkpoint 1") == refusal(
        "plan:2:29: with this mask, orders (13) refers to customers (6), which isn't there"
      )
      expect run_command("dump small orders") == refusal(small_is_unfinished)
    }
  })
}

test "a mask on a column that two references share has to suit both" with scenarios {
  with_tills(() => {
    write_file(
      "plan",
      "start orders where id = 10 start shops start tills\nmask orders (shop) with 8",
    )
    _ = output_of("extract suited --from tills --plan plan")
    expect output_of("dump suited orders").contains("\n10,1,8,1\n")

    write_file(
      "plan",
      "start orders where id = 10 start shops start tills\nmask orders (shop) with 9",
    )
    expect run_command("extract small --from tills --plan plan")
      == refusal("plan:2:25: with this mask, orders (10) refers to tills (9, 1), which isn't there")
  })
}
