const shop_source: [u8] = embed "../example/shop.schema"

fn shop() -> Schema { schemas.parse(shop_source.utf8_lossy()) }

test "a plan has a standard form" {
  source = """
    children of customers in orders(customer)limit 2  # A comment.
    start products start customers
      where name>='O''Neil #1' and id!=-3 and referrer is not null and last_order is null
    """
  expect parse(source, shop()).text(shop()).lines() == [
    "start products",
    "start customers where name >= 'O''Neil #1' and id != -3 and referrer is not null and last_order is null",
    "children of customers in orders (customer) limit 2",
  ]
}

test "the standard form reads back" (comparison: Comparison, id: Int, name: Text, limit: Size?) {
  tests = [
    Condition { column: 0, test: :compare(comparison, :int(id)) },
    Condition { column: 1, test: :compare(comparison, :text(name)) },
  ]
  plan = Plan {
    starts: [Start { table: 0, conditions: tests }],
    children: [Children { reference: 3, limit }],
  }

  expect parse(plan.text(shop()), shop()) == plan
}

test "a list's standard form has each value once, in rising order" {
  source = """
    start customers where id in(10,9 , -1,  # Nine is here twice.
      9) and name in ('a', 'O''Neil, #1)', '', 'a') and id in (7)
    """
  expect parse(source, shop()).text(shop())
    == "start customers where id in (-1, 9, 10) and name in ('', 'O''Neil, #1)', 'a') and id in (7)"
}

type ListSize = Int where 1 <= it <= 300

// So two plans whose lists have different values never have the same text.
test "the standard form keeps every value of a list" (
  ids: List<Int>,
  names: List<Text>,
  extra: ListSize,
) {
  all_ids = (ids + List.filled_by(extra, n => n)).map(id => Value.int(id))
  all_names = (names + List.filled_by(extra, n => "{n}")).map(name => Value.text(name))
  tests = [
    Condition { column: 0, test: :one_of(ValueList(all_ids)) },
    Condition { column: 1, test: :one_of(ValueList(all_names)) },
  ]
  plan = Plan { starts: [Start { table: 0, conditions: tests }], children: [] }
  expect parse(plan.text(shop()), shop()) == plan
}

test "cuts may stand anywhere, and keep their order in the standard form" {
  (first, second) =
    ("cut customers (last_order) to orders", "cut customers (referrer) to customers")
  rule = "children of customers in customers (referrer)"
  plan = parse("cut customers(last_order)to orders start orders {second} {rule}", shop())
  expect plan.text(shop()).lines() == ["start orders", rule, first, second]
  expect parse(plan.text(shop()), shop()) == plan
}

test "masks may stand anywhere, and keep their order in the standard form" {
  cut = "cut customers (referrer) to customers"
  source = """
    mask products(title)with null start orders mask customers (name) with 'O''Neil #1'
    {cut} mask orders (placed) with 'null' mask customers (last_order) with -07
    """
  expect parse(source, shop()).text(shop()).lines() == [
    "start orders",
    cut,
    "mask products (title) with null",
    "mask customers (name) with 'O''Neil #1'",
    "mask orders (placed) with 'null'",
    "mask customers (last_order) with -7",
  ]
}

// So two plans whose masks have different values never have the same text.
test "the standard form keeps a mask's value" (title: Text?, referrer: Int?) {
  wanted: List<Value> = [
    title.map(text => Value.text(text)) else :null,
    referrer.map(id => Value.int(id)) else :null,
  ]
  source = """
    start orders
    mask products (title) with {wanted[0].literal()}
    mask customers (referrer) with {wanted[1].literal()}
    """
  plan = parse(source, shop())
  expect plan.masks.map(mask => copy mask.value) == wanted
  expect plan.text(shop()) == source
}

test "the words of a mask can still be names" {
  schema = schemas.parse(`table mask { mask: int  with: int  null: int?  key (mask) }`)
  source = "start mask\nstart mask where mask = 1 and null is null\nmask mask (with) with 2"
  expect parse(source, schema).text(schema) == source
}

const nothing_to_clear = "a cut needs a column that may be null and belongs to no other reference"

// The reference of `one` has a column at the same position as t's `own`.
const overlapping = """
  table one \{ a: int  up: int?  key (a)  reference (up) to one }
  table two \{ a: int  b: int  key (a, b) }
  table t \{
    id: int  own: int?  shared: int?  extra: int?  x: int?  y: int?  both: int?
    key (id)  index (own)
    reference (id, own) to two  reference (shared) to one  reference (shared, extra) to two
    reference (y, x) to two  reference (y, x) to two
    reference (both) to one  reference (both) to t
  }
  """

fn cleared_by(cuts: Str) -> Text {
  schema = schemas.parse(overlapping)
  plan = parse("start t {cuts}", schema) catch e { return e.message }
  plan.cuts[0].columns.map(at => copy schema.tables[2].columns[at].name).join(" ")
}

test cleared_by {
  "cut t (id, own) to two"                             => "own"
  "cut t (shared, extra) to two"                       => "extra"
  "cut t (y, x) to two"                                => "y x"
  "cut t (x, y) to two"                                => "the schema has no such reference"
  "cut t (shared) to one"                              => nothing_to_clear
  "cut t (shared, extra) to two cut t (shared) to one" => nothing_to_clear
  "cut t (both) to one cut t (both) to t"              => nothing_to_clear
}

fn mistake(source: Str) -> Text {
  schema = shop()
  _ = parse(source, schema) catch e { return "{e.column}: {e.message}" }
  "none"
}

test mistake {
  ""                                         => "1: a plan needs a `start`"
  "begin orders"                             => "1: expected `start`, `children`, `cut` or `mask`"
  "start order"                              => "7: there's no table named order"
  "start orders where name = 1"              => "20: orders has no column name"
  "start orders where id"                    => "22: expected a comparison or `is`"
  "start orders where id is 1"               => "26: expected `null`"
  "start orders where id = '1'"              => "25: expected an int"
  "start orders where id = 9223372036854775808" => "25: expected an int"
  "start orders where placed = 1"            => "29: expected a text in single quotes"
  "start orders where placed = 'a"           => "29: this quote isn't closed"
  "start orders where id in 1"               => "26: expected `(`"
  "start orders where id in ()"              => "27: expected an int"
  "start orders where id in (1,)"            => "29: expected an int"
  "start orders where id in (1 2)"           => "29: expected `)`"
  "start orders where id in (1, null)"       => "30: expected an int"
  "start orders where id in (1, '2')"        => "30: expected an int"
  "start orders where placed in ('a', null)" => "36: expected a text in single quotes"
  "start orders where placed in ('a', 1)"    => "36: expected a text in single quotes"
  "children of orders in customers (referrer)" => "34: the schema has no such reference"
  "children of orders in lines (order_id) limit -1" => "46: expected a number of children"
  "children of orders in lines (order_id) ".repeat(2) => "69: this relationship is listed twice"
  "cut customers (referrer) to customers"    => "38: a plan needs a `start`"
  "cut customers referrer"                   => "15: expected `(`"
  "cut customers (referrer) customers"       => "26: expected `to`"
  "cut customers (referrer) to customer"     => "29: there's no table named customer"
  "cut customers (friend) to customers"      => "16: customers has no column friend"
  "cut customers (referrer) to orders"       => "16: the schema has no such reference"
  "cut customers (referrer) to customers ".repeat(2) => "54: this cut is listed twice"
  "cut orders (customer) to customers"       => "13: {nothing_to_clear}"
  "mask products (title) with null"          => "32: a plan needs a `start`"
  "mask product (title) with ''"             => "6: there's no table named product"
  "mask products title"                      => "15: expected `(`"
  "mask products () with ''"                 => "16: expected a column's name"
  "mask products (name) with ''"             => "16: products has no column name"
  "mask customers (name, country) with ''"   => "23: a mask names just one column"
  "mask products (title) with '' ".repeat(2) => "46: title is already masked"
  "mask products (title) ''"                 => "23: expected `with`"
  "mask products (title) with"               => "27: expected a text in single quotes"
  "mask products (title) with 1"             => "28: expected a text in single quotes"
  "mask customers (referrer) with '1'"       => "32: expected an int"
  "mask customers (name) with null"          => "28: name can't be null"
  "mask products (code) with 'x'"            => "16: a key's columns can't be masked"
  "mask lines (line) with 1"                 => "13: a key's columns can't be masked"
}
