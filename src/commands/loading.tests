// Creating a store, loading rows into it, and reading them back.
import server/scenarios { check_all_or_nothing, read_file, run_command, write_file }
import ./fixtures { dumps_of, shop_tables, with_example, with_shop, write_products }
import ./helpers { files_in, output_of, refusal }

test "a store keeps its schema" with scenarios {
  with_example(() => {
    expect output_of("create shop shop.schema") == ""
    expect output_of("schema shop") == read_file("shop.schema")
  })
}

test "create refuses a bad schema, and a folder that's in use" with scenarios {
  with_example(() => {
    write_file("bad", "table t \{\n  id: float\n}")
    expect run_command("create shop bad") == refusal("bad:2:7: expected int or text")
    expect run_command("schema shop") == refusal("shop isn't a store")

    write_file("mine/letter", "Dear Ann")
    expect run_command("create mine shop.schema") == refusal("mine isn't empty")
    expect run_command("create").exit_code == 2
  })
}

test "whatever fails, a store is created completely or not at all" with scenarios {
  with_example(() => check_all_or_nothing("create shop shop.schema", reads: ["schema shop"]))
}

test "what's loaded is dumped as it was" with scenarios {
  with_shop(
    () => for table in shop_tables {
      expect output_of("dump shop {table}") == read_file("{table}.csv")
    }
  )
}

test "a later load may refer to earlier rows, and have its columns in any order" with scenarios {
  with_shop(() => {
    write_file("new/orders.2.csv", "\u{feff}placed,customer,id\r\n\"a\nb\",1,-5")
    expect output_of("load shop new/orders.2.csv") == "loaded 1 row\n"
    expect output_of("dump shop orders").starts_with("id,customer,placed\n-5,1,\"a\nb\"\n10,")
  })
}

const bad_orders: List<(Text, Text)> = [
  ("", "orders.csv has no header"),
  ("id,customer\n", "orders.csv:1: the header lacks placed"),
  ("id,customer,placed,note\n", "orders.csv:1: orders has no column note"),
  ("id,id,customer,placed\n", "orders.csv:1: id is listed twice"),
  ("id,customer,placed\n20,1,x\n21,1\n", "orders.csv:3: expected 3 cells"),
  ("id,customer,placed\n20,one,x\n", "orders.csv:2: customer has to be an int"),
  ("id,customer,placed\n20,,x\n", "orders.csv:2: customer can't be null"),
  ("id,customer,placed\n20,1,\"x\n", "orders.csv:2: a quote isn't closed"),
  ("id,customer,placed\n20,1,x\n20,2,y\n", "orders (20) would be there twice"),
  ("id,customer,placed\n20,1,x\n10,2,y\n", "orders (10) would be there twice"),
  ("id,customer,placed\n20,9,x\n", "orders (20) refers to customers (9), which isn't there"),
]

test "a bad load says what's wrong, and adds nothing" with scenarios {
  with_shop(() => {
    before = output_of("dump shop orders")
    files_before = files_in("shop")
    for (contents, message) in bad_orders {
      write_file("orders.csv", contents)
      expect run_command("load shop orders.csv") == refusal(message)
    }

    expect run_command("load shop order.csv") == refusal("there's no table named order")
    expect output_of("dump shop orders") == before and files_in("shop") == files_before
  })
}

test "whatever fails, a load happens completely or not at all" with scenarios {
  with_shop(() => {
    write_products("products.csv", "a")
    check_all_or_nothing("load shop products.csv --buffer 2", reads: dumps_of("shop"))
  })
}
