// The databases that the tests begin with. Each `with_` function runs a scene on a machine that has
// one of them. A test usually calls its copy `small`, and one that it compares that with `whole`.
import io
import server/scenarios { main_host, write_file }
import ../main { with_files }
import ./helpers { output_of }

const example = embed "../../example/"

// Has the files of example/, and no store.
pub fn with_example(scene: fn()) { with_files(example, scene) }

// Makes a store, and loads the shop's four CSV files into it.
pub fn build_shop(store: Str, schema: Str) {
  expect output_of("create {store} {schema}") == ""
  expect output_of("load {store} customers.csv orders.csv lines.csv products.csv")
    == "loaded 24 rows\n"
}

// Has those files, and the store `shop` that they make.
pub fn with_shop(scene: fn()) {
  with_example(() => {
    build_shop("shop", "shop.schema")
    scene()
  })
}

pub const shop_tables: List<Text> = ["customers", "orders", "lines", "products"]

// Returns the commands that dump each table of the shop, or of a copy of it.
pub fn dumps_of(store: Str) -> List<Text> { shop_tables.map(table => "dump {store} {table}") }

// Enough new products that loading them merges the shop's run away.
pub fn write_products(path: Str, initial: Str) {
  write_file(
    path,
    "code,title\n" + List.filled_by(9, n => "{initial}{n},{"x".repeat(300)}\n").join(""),
  )
}

// An order's `shop` belongs to two references.
const tills_schema = """
  table customers \{
    id: int  name: text  referrer: int?  last_order: int?  key (id)
    reference (referrer) to customers  reference (last_order) to orders
  }
  table orders \{
    id: int  customer: int  shop: int?  till: int?  key (id)
    reference (customer) to customers  reference (shop) to shops  reference (shop, till) to tills
  }
  table shops \{ id: int  owner: int  key (id)  reference (owner) to customers }
  table tills \{ shop: int  number: int  key (shop, number) }
  """

pub const tills_choices = """
  start customers where id in (1, 2)
  start tills where number = 2
  start customers where id = 99
  children of customers in orders (customer) limit 2
  """

pub const tills_cuts: List<Text> = [
  "cut customers (last_order) to orders",
  "cut customers (referrer) to customers",
  "cut orders (shop, till) to tills",
]

// The customers that tills.plan copies. Cole comes in last, as the owner of a shop, and Ana's
// reference to him is kept.
pub const cut_customers = "id,name,referrer,last_order\n1,Ana,3,\n2,Bo,,13\n3,Cole,,\n"

// For cuts. Has the store `tills`, and tills.plan, which is all of those choices and cuts.
pub fn with_tills(scene: fn()) {
  with_files([], () => {
    write_file("schema", tills_schema)
    write_file(
      "customers.csv",
      "id,name,referrer,last_order\n1,Ana,3,12\n2,Bo,4,13\n3,Cole,4,14\n4,Dee,,\n",
    )
    write_file(
      "orders.csv",
      "id,customer,shop,till\n10,1,7,1\n11,1,9,2\n12,1,8,1\n13,2,,5\n14,3,8,1\n",
    )
    write_file("shops.csv", "id,owner\n7,3\n8,4\n9,1\n")
    write_file("tills.csv", "shop,number\n7,1\n8,1\n9,2\n")
    write_file("tills.plan", "{tills_choices}\n{tills_cuts.join("\n")}\n")
    _ = output_of("create tills schema")
    expect output_of("load tills customers.csv orders.csv shops.csv tills.csv")
      == "loaded 15 rows\n"
    scene()
  })
}

const people_schema = """
  table customers \{
    id: int  name: text  email: text?  born: int?  referrer: int?
    key (id)  index (email)  index (born, name)  reference (referrer) to customers
  }
  table orders \{ id: int  customer: int  note: text?  key (id)  reference (customer) to customers }
  """

pub const people_csv = """
  id,name,email,born,referrer
  1,Ana,ana@mail.example,1990,3
  2,Bo,,1985,4
  3,Cole,cole@mail.example,,
  4,Dee,"",1970,5
  5,Eli,eli@mail.example,2001,
  6,Fay,fay@mail.example,1999,1
  """

pub const masked_plan = """
  mask customers (name) with 'A. N. O''Ther'
  start customers where email = 'ana@mail.example'
  start customers where id = 2
  mask customers (email) with 'x@test.example'
  children of customers in orders (customer)
  mask customers (born) with null
  """

pub const masked_cut_plan = """
  start customers where born < 1988
  mask orders (note) with ''
  children of customers in orders (customer) limit 1
  mask customers (born) with 2000
  cut customers (referrer) to customers
  """

// The customers that `masked_plan` copies.
pub const masked_customers = """
  id,name,email,born,referrer
  1,A. N. O'Ther,x@test.example,,3
  2,A. N. O'Ther,,,4
  3,A. N. O'Ther,x@test.example,,
  4,A. N. O'Ther,x@test.example,,5
  5,A. N. O'Ther,x@test.example,,
  """

// For masks. Has the store `people`, and this plan in the file `plan`.
pub fn with_people(plan: Str, scene: fn()) {
  with_files([], () => {
    write_file("schema", people_schema)
    write_file("customers.csv", people_csv)
    write_file(
      "orders.csv",
      "id,customer,note\n10,1,ring twice\n11,2,leave with Dee\n12,2,gift\n13,4,\n14,6,fragile\n",
    )
    write_file("plan", plan)
    _ = output_of("create people schema")
    expect output_of("load people customers.csv orders.csv") == "loaded 11 rows\n"
    scene()
  })
}

// A letter's `town` belongs to two references, so the cut of its address clears only the others.
const letters_schema = """
  table towns \{ name: text  key (name) }
  table homes \{ town: text  street: text  door: text  key (town, street, door) }
  table people \{ email: text  key (email) }
  table letters \{
    id: int  town: text?  street: text?  door: text?  sender: text?  note: text?  key (id)
    reference (town) to towns  reference (town, street, door) to homes  reference (sender) to people
  }
  """

pub const letters_plan = """
  start letters where sender > 'a'
  cut letters (town, street, door) to homes
  cut letters (sender) to people
  """

// For references that are both cut and masked. Has the store `post`, and this plan in the file
// `plan`. 'Bath' suits a mask on any column.
//
// Of the many letters, just two have a sender. So the start goes through that index, and a
// checkpoint between the two has the second's sender in it.
pub fn with_letters(plan: Str, scene: fn()) {
  with_files([], () => {
    write_file("schema", letters_schema)
    write_file("towns.csv", "name\nBath\n")
    write_file("homes.csv", "town,street,door\nBath,Mill Lane,Rose Cottage\n")
    write_file("people.csv", "email\nana@mail.example\nBath\n")
    lines = List.filled_by(30, id => {
      if id < 2 { "{id},Bath,Mill Lane,Rose Cottage,ana@mail.example,Hi\n" } else { "{id},,,,,\n" }
    })

    write_file("letters.csv", "id,town,street,door,sender,note\n{lines.join("")}")
    write_file("plan", plan)
    _ = output_of("create post schema")
    _ = output_of("load post towns.csv homes.csv people.csv letters.csv")
    scene()
  })
}

// A bank's files, and four stores that commit c6c3e85 made. `older` is `build_bank("older", 200,
// 19)`, and `finished` and `paused` are copies of it by bank.plan, in batches of 20. The paused one
// has its first 20 accounts. `commented` is empty, and a comment in its schema has a lone CR.
const bank = embed "../../test/older/"

// Has the files and stores of test/older/.
pub fn with_bank(scene: fn()) { with_files(bank, scene) }

// Makes this store afresh. Of its accounts, only the one numbered `rich` has any money.
pub fn build_bank(store: Str, count: Size, rich: Int) {
  main_host().run_function(() => io.remove_tree("./{store}"))
  lines = List.filled_by(count, at => "{at + 1},{if at + 1 == rich { 500 } else { 0 }}\n")
  write_file("accounts.csv", "id,balance\n{lines.join("")}")
  _ = output_of("create {store} bank.schema")
  _ = output_of("load {store} accounts.csv people.csv orders.csv")
}

// What `explain` says of order 1, in a copy with bank.plan's cuts and mask.
pub const order_explained = """
  orders (1) matches: start orders
  orders (1) referred to a row of people, cleared by: cut orders (buyer) to people
  orders (1) referred to people ('shop@mail.example'), cleared by: cut orders (seller) to people
  """
