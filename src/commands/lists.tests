// Starts that list their values with `in`. resuming.tests has more on a list that has changed.
import server/scenarios { run_command, write_file }
import ../main { with_files }
import ./fixtures { dumps_of, with_shop }
import ./helpers { byte_order_mark, keys_in, output_of, refusal }

test "a list gives the same rows as a start for each of its values" with scenarios {
  (column, listed) = each(
    ("id", "5, 1, 99, 1"),
    ("country", "'US', 'PT'"),
    ("referrer", "3, 1, 4"),
    ("name", "'Ana', 'Nobody'"),
  )
  with_shop(() => {
    rule = "children of customers in orders (customer) limit 1"
    starts = listed.split(',').map(value => "start customers where {column} = {value}\n")
    write_file("each.plan", starts.join("") + rule)
    write_file("list.plan", "start customers where {column} in ({listed}) {rule}")
    _ = output_of("extract each --from shop --plan each.plan")
    _ = output_of("extract listed --from shop --plan list.plan")
    expect keys_in("listed", "customers") != ""
    expect dumps_of("listed").map(output_of) == dumps_of("each").map(output_of)
  })
}

const referrers_schema = `table customers { id: int country: text? referrer: int? key (id) reference (referrer) to customers }`

const referrers_csv =
  "id,country,referrer\n1,US,\n2,PT,1\n3,PT,\n4,US,3\n5,SE,\n6,,5\n7,SE,\n8,US,\n9,SE,2\n10,PT,\n"

test "a long list is shown in brief, and still resumes only with all of its values" with scenarios {
  with_files([], () => {
    write_file("schema", byte_order_mark + referrers_schema)
    write_file("customers.csv", referrers_csv)
    _ = output_of("create referrers schema")
    expect output_of("load referrers customers.csv") == "loaded 10 rows\n"

    write_file(
      "plan",
      """
        {byte_order_mark}start customers where id in (9, 2, 7, 2, # two is here twice
          4, 99, 6, 8) and country in ('SE', 'PT')
        """,
    )
    command = "extract small --from referrers --plan plan"
    summary = "copied 4 rows\nbatches of keys: 1 by lookups, 1 by scans\n"
    expect output_of(command) == summary
    expect output_of("dump small customers")
      == "id,country,referrer\n1,US,\n2,PT,1\n7,SE,\n9,SE,2\n"

    shown = "start customers where id in (2, 4, 6, 7, 8, ... 7 values) and country in ('PT', 'SE')"
    expect output_of("preview referrers plan") == "{shown}: scan 6 of 10 rows\n"
    expect output_of("explain small customers 1").lines() == [
      "customers (1) is required by customers (2), which refers to it in (referrer)",
      "customers (2) matches: {shown}",
    ]

    write_file("plan", "start customers where id in (2,4,6,7,8,10,99) and country in ('PT', 'SE')")
    expect run_command(command) == refusal("small was begun with another plan")

    write_file(
      "plan",
      "start customers where id in (2,4,6,7,8,9,99) and country in ('PT','SE','PT')",
    )
    expect output_of(command) == summary

    write_file("plan", "start customers where id in ()\n")
    expect run_command("preview referrers plan") == refusal("plan:1:30: expected an int")
  })
}
