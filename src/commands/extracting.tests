// Which rows a plan's starts and children bring in, and which files an extraction leaves.
import server/scenarios { read_file, run_command, write_file }
import ../main { with_files }
import ./fixtures { with_shop }
import ./helpers { catalog_of, files_in, keys_in, output_of, refusal }

test "preview shows how each start would be found" with scenarios {
  with_shop(() => {
    write_file("plan", "start orders where id > 14\nstart customers where country = 'NO'")
    expect output_of("preview shop plan").lines() == [
      "start orders where id > 14: scan 2 of 7 rows",
      "start customers where country = 'NO': look up 0 of 5 rows by the index on (country)",
    ]
  })
}

test "required parents come in, around both circles, without their children" with scenarios {
  with_shop(() => {
    expect output_of("extract small --from shop --plan ana.plan").starts_with("copied 12 rows\n")

    // Ana's third order is over the limit, but she refers to it, so it's here without its line.
    // Cole referred her, so he and his last order are here, but not his other order.
    expect keys_in("small", "customers") == "1 3 4"
    expect keys_in("small", "orders") == "10 11 12 15"
    expect keys_in("small", "lines") == "10 10 11"
    expect keys_in("small", "products") == "cup tea"
    expect output_of("check small").starts_with("customers: 3 rows\n")
  })
}

test "a row that's both required and chosen brings in its children" with scenarios {
  with_shop(() => {
    write_file(
      "plan",
      """
        start customers where id = 1
        children of customers in orders (customer)
        children of orders in lines (order_id)
        """,
    )
    _ = output_of("extract small --from shop --plan plan")
    expect keys_in("small", "lines") == "10 10 11 12"
  })
}

test "a plan that matches nothing makes an empty store" with scenarios {
  with_shop(() => {
    write_file("plan", "start customers where id = 0")
    expect output_of("extract small --from shop --plan plan").starts_with("copied 0 rows\n")
    expect keys_in("small", "customers") == ""
  })
}

// A trip refers to a route and to a fare in the same columns, and to a route again the other way.
const trips_schema = """
  table routes \{ a: int  b: int  key (a, b) }
  table fares \{ a: int  b: int  key (a, b) }
  table trips \{
    id: int  a: int  b: int  key (id)
    reference (a, b) to routes  reference (a, b) to fares  reference (b, a) to routes
  }
  """

test "references that share their columns are each checked and followed" with scenarios {
  with_files([], () => {
    write_file("schema", trips_schema)
    write_file("routes.csv", "a,b\n1,2\n1,3\n2,1\n3,1\n4,5\n")
    write_file("fares.csv", "a,b\n1,2\n1,3\n2,1\n4,5\n")
    write_file("trips.csv", "id,a,b\n7,1,2\n8,1,3\n9,2,1\n")
    _ = output_of("create all schema")
    _ = output_of("load all routes.csv fares.csv trips.csv")
    for (row, parent) in [("3,1", "fares (3, 1)"), ("4,5", "routes (5, 4)")] {
      write_file("trips.csv", "id,a,b\n6,{row}\n")
      expect run_command("load all trips.csv")
        == refusal("trips (6) refers to {parent}, which isn't there")
    }

    (plan, trips, fares) = each(
      ("start fares where b = 2 children of fares in trips (a, b)", "7", "1,2"),
      ("start routes where b = 2 children of routes in trips (b, a)", "9", "2,1"),
    )
    write_file("plan", plan)
    _ = output_of("extract small --from all --plan plan")
    expect keys_in("small", "trips") == trips
    expect output_of("dump small fares") == "a,b\n{fares}\n"
    expect output_of("dump small routes") == "a,b\n1,2\n2,1\n"
  })
}

test "an extraction overwrites nothing" with scenarios {
  with_shop(() => {
    write_file("small/rows-0.run", "This is mine.")
    expect run_command("extract small --from shop --plan ana.plan") == refusal("small isn't empty")
    expect read_file("small/rows-0.run") == "This is mine."
    expect run_command("extract shop --from shop --plan ana.plan")
      == refusal("shop already holds a store")
  })
}

test "a finished copy keeps no queue, and no run that was merged away" with scenarios {
  with_shop(() => {
    _ = output_of("extract small --from shop --plan ana.plan --batch 1 --checkpoint 1 --buffer 1")
    catalog = catalog_of("small")
    expect files_in("small").size == 1 + catalog.rows.runs.size + catalog.work.reasons.runs.size
  })
}
