// What `explain` and `summary` say of a copy's rows. cuts.tests and masks.tests have what they say
// of those.
import server/scenarios { run_command, write_file }
import ./fixtures { with_shop, write_products }
import ./helpers { disk_changes, output_of, refusal, small_is_unfinished }

test "explain leads from a row back to a start" with scenarios {
  with_shop(() => {
    _ = output_of("extract small --from shop --plan ana.plan")
    expect output_of("explain small products cup").lines() == [
      "products ('cup') is required by lines (10, 2), which refers to it in (product)",
      "lines (10, 2) is a child of orders (10), by: children of orders in lines (order_id)",
      "orders (10) is a child of customers (1), by: children of customers in orders (customer) limit 2",
      "customers (1) matches: start customers where country = 'PT'",
    ]
    expect run_command("explain small lines 12 1") == refusal("lines (12, 1) isn't in small")
    expect run_command("explain small orders -1") == refusal("orders (-1) isn't in small")
    expect run_command("explain small lines 10") == refusal("the key of lines is (order_id, line)")
    expect run_command("explain small orders ten") == refusal("id has to be an int")
    expect run_command("explain shop orders 10") == refusal("shop isn't a copy")
  })
}

test "explain names the very start and reference that brought a row in" with scenarios {
  with_shop(() => {
    write_file("plan", "start products where code = 'jam'\nstart customers where id = 1")
    _ = output_of("extract small --from shop --plan plan")
    expect output_of("explain small products jam")
      == "products ('jam') matches: start products where code = 'jam'\n"
    expect output_of("explain small orders 15").lines() == [
      "orders (15) is required by customers (3), which refers to it in (last_order)",
      "customers (3) is required by customers (1), which refers to it in (referrer)",
      "customers (1) matches: start customers where id = 1",
    ]
  })
}

test "a copy is a store like any other, and keeps its reasons through a load" with scenarios {
  with_shop(() => {
    _ = output_of("extract small --from shop --plan ana.plan")
    before = output_of("explain small customers 4")
    write_products("products.csv", "a")
    _ = output_of("load small products.csv")
    expect output_of("explain small customers 4") == before
    expect output_of("explain small products a0")
      == "products ('a0') was loaded after the extraction\n"

    _ = output_of("extract again --from small --plan ana.plan")
    expect output_of("dump again orders") == output_of("dump small orders")
  })
}

test "summary counts a copy's rows by their first reasons, whatever is loaded later"
    with scenarios {
  with_shop(() => {
    expect output_of("extract small --from shop --plan ana.plan").starts_with("copied 12 rows\n")
    summary = output_of("summary small")
    expect summary.lines() == [
      "start customers where country = 'PT': 1 row",
      "children of customers in orders (customer) limit 2: 2 rows",
      "children of orders in lines (order_id): 3 rows",
      "required by customers (referrer) to customers: 2 rows",
      "required by customers (last_order) to orders: 2 rows",
      "required by lines (product) to products: 2 rows",
    ]
    expect disk_changes("summary small") == 0

    write_products("products.csv", "a")
    _ = output_of("load small products.csv")
    expect output_of("summary small") == summary
  })
}

test "summary writes each line of the plan as explain does, even with no rows" with scenarios {
  with_shop(() => {
    write_file(
      "plan",
      """
        children of products in lines (product) limit 0
        start products where code in ('tea', 'a', 'b', 'c', 'd', 'e', 'jam')
        start products where code = 'tea'
        start products where code != 'a\nb'
        """,
    )
    _ = output_of("extract small --from shop --plan plan")
    explained = output_of("explain small products cup")
    expect output_of("summary small").lines() == [
      "start products where code in ('a', 'b', 'c', 'd', 'e', ... 7 values): 2 rows",
      "start products where code = 'tea': 0 rows",
      "{explained.trim().trim_prefix("products ('cup') matches: ")}: 2 rows",
      "children of products in lines (product) limit 0: 0 rows",
    ]
  })
}

test "summary refuses all but a finished, sound copy" with scenarios {
  with_shop(() => {
    expect run_command("summary shop") == refusal("shop isn't a copy")
    expect run_command("summary small") == refusal("small isn't a store")
    expect run_command("extract small --from shop --plan ana.plan --stop-after 2").exit_code == 3
    expect run_command("summary small") == refusal(small_is_unfinished)

    _ = output_of("extract whole --from shop --plan ana.plan")
    write_file("whole/reasons-0.run", "")
    expect run_command("summary whole") == refusal("the store is damaged: whole/reasons-0.run")
  })
}
