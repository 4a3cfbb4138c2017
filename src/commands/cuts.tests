// Which references a cut clears, and what the copy says of them.
import io
import server/scenarios { main_host, power_loss, run_command, write_file }
import ./fixtures { cut_customers, tills_choices, tills_cuts, with_tills }
import ./helpers { batches_left, catalog_of, files_in, keys_in, output_of, refusal }

const cut_report =
  "copied 9 rows\nbatches of keys: 2 by lookups, 4 by scans\ncleared 5 references\n"

// Order 13 has a till and no shop, so it refers to no till.
const cut_orders = "id,customer,shop,till\n10,1,7,\n11,1,9,2\n13,2,,5\n"

test "a cut reference is cleared unless its row is copied for another reason" with scenarios {
  with_tills(() => {
    expect output_of("extract small --from tills --plan tills.plan") == cut_report
    expect output_of("dump small customers") == cut_customers
    expect output_of("dump small orders") == cut_orders
    expect output_of("check small")
      == "customers: 3 rows\norders: 3 rows\nshops: 2 rows\ntills: 1 row\n"

    write_file(
      "plan",
      "start customers where id = 3 children of customers in customers (referrer) start orders where till is null",
    )
    _ = output_of("extract again --from small --plan plan")
    expect keys_in("again", "customers") == "1 3" and keys_in("again", "orders") == "10"
  })
}

test "preview prints nothing for a cut, but refuses a bad one" with scenarios {
  with_tills(() => {
    write_file("plan", tills_choices)
    expect output_of("preview tills tills.plan") == output_of("preview tills plan")

    write_file("shared.plan", "start orders\ncut orders (shop) to shops\n")
    expect run_command("preview tills shared.plan") == refusal(
      "shared.plan:2:13: a cut needs a column that may be null and belongs to no other reference"
    )
  })
}

test "starts and children go by the source's values, even in a cut reference" with scenarios {
  with_tills(() => {
    write_file(
      "plan",
      """
        {tills_cuts.join(" ")}
        start customers where referrer = 4 and last_order = 14
        children of customers in customers (referrer)
        """,
    )
    _ = output_of("extract small --from tills --plan plan")
    expect output_of("dump small customers") == "id,name,referrer,last_order\n1,Ana,3,\n3,Cole,,\n"
  })
}

const cole_explained = """
  customers (3) is required by shops (7), which refers to it in (owner)
  shops (7) is required by orders (10), which refers to it in (shop)
  orders (10) is a child of customers (1), by: children of customers in orders (customer) limit 2
  customers (1) matches: start customers where id in (1, 2)
  customers (3) referred to orders (14), cleared by: cut customers (last_order) to orders
  customers (3) referred to customers (4), cleared by: cut customers (referrer) to customers
  """

const cut_summary = """
  start customers where id in (1, 2): 2 rows
  start tills where number = 2: 1 row
  start customers where id = 99: 0 rows
  children of customers in orders (customer) limit 2: 3 rows
  required by orders (shop) to shops: 2 rows
  required by shops (owner) to customers: 1 row
  cut customers (last_order) to orders: 2 cleared
  cut customers (referrer) to customers: 2 cleared
  cut orders (shop, till) to tills: 1 cleared
  """

test "a copy says what was cleared, after a load and without its source" with scenarios {
  with_tills(() => {
    _ = output_of("extract small --from tills --plan tills.plan")
    if each(false, true) {
      write_file("orders.csv", "id,customer,shop,till\n14,3,,\n")
      _ = output_of("load small orders.csv")
      expect output_of("explain small orders 14") == "orders (14) was loaded after the extraction\n"
    }

    expect output_of("extract small --from tills --plan tills.plan") == cut_report
    main_host().run_function(() => io.remove_tree("tills"))
    expect output_of("dump small customers") == cut_customers
    expect output_of("explain small customers 3") == "{cole_explained}\n"
    expect output_of("summary small") == "{cut_summary}\n"
  })
}

test "a cut is reported even if it clears one reference, or none" with scenarios {
  (condition, count, amount) =
    each(("id = 1", 1, "1 reference"), ("id > 0", 0, "0 references"), ("id = 0", 0, "0 references"))
  with_tills(() => {
    write_file("plan", "start customers where {condition} {tills_cuts[1]}")
    expect output_of("extract small --from tills --plan plan").lines()[2..] == ["cleared {amount}"]
    expect output_of("summary small").ends_with("\n{tills_cuts[1]}: {count} cleared\n")

    // A copy of the copy has nothing left to clear.
    expect output_of("extract again --from small --plan plan").ends_with("\ncleared 0 references\n")
  })
}

test "the record of cleared references keeps no run that was merged away" with scenarios {
  with_tills(() => {
    _ = output_of("extract small --from tills --plan tills.plan --batch 1 --checkpoint 1")
    catalog = catalog_of("small")
    expect catalog.cleared.next_number > catalog.cleared.runs.size
    expect files_in("small").size
      == 1 + catalog.rows.runs.size + catalog.work.reasons.runs.size + catalog.cleared.runs.size
  })
}

test "whatever stops an extraction with cuts, each reference is cleared and counted once"
    with scenarios {
  set_time_limit(120s)
  with_tills(() => {
    options = "--from tills --plan tills.plan --batch 3 --checkpoint 3 --buffer 1"
    report = output_of("extract whole {options}")

    // This leaves the last batch of stage 3, and the three of stage 4.
    earlier = batches_left("extract counted {options}") - 4
    expect run_command("extract small {options} --stop-after {earlier}").exit_code == 3
    if simulate(() => run_command("extract small {options}")).exit_code == 0 { power_loss() }

    expect output_of("extract small {options}") == report
    power_loss()
    expect output_of("dump small customers") == cut_customers
    expect output_of("dump small orders") == cut_orders
    expect output_of("explain small customers 3") == "{cole_explained}\n"
    expect output_of("summary small") == "{cut_summary}\n"
  })
}
