const shop: [u8] = embed "../example/shop.schema"

test "tables may refer to later ones, to themselves and in circles" {
  schema = parse(try shop.utf8())
  expect schema.references.map(each => (each.child, each.parent, copy each.index.columns))
    == [(0, 0, [3]), (0, 1, [4]), (1, 0, [1]), (2, 1, [0]), (2, 3, [2])]
  expect schema.tables[2].column_list(schema.tables[2].key) == "(order_id, line)"
  expect schema.tables[3].columns[1] == Column { name: "title", kind: :text, is_optional: true }

  spaces = schema.tables.flat_map(table => table.indexes.map(i => i.space) + [table.key.space])
  expect spaces.size == 10 and Set.of(spaces).size == 10
}

test "a column may be named like a keyword, and an index is shared with a reference" {
  schema = parse(`table t { key: int  index: int key (key) index (index) reference (index) to t }`)
  expect schema.tables[0].indexes == [schema.references[0].index]
}

fn mistake(source: Str) -> Text {
  _ = parse(source) catch e { return "{e.column}: {e.message}" }
  "none"
}

test mistake {
  ""                                       => "1: expected `table`"
  `table t { a: int }`                     => "7: t has no key"
  `table t { a: float }`                   => "14: expected int or text"
  `table t { a: int a: int }`              => "18: t already has a column a"
  `table t { a: int key (a) key (a) }`     => "26: t already has a key"
  `table t { a: int key (b) }`             => "23: t has no column b"
  `table t { a: int key (a, a) }`          => "26: a is listed twice"
  `table t { a: int key () }`              => "23: expected a column's name"
  `table t { a: int? key (a) }`            => "24: a key's columns can't be optional"
  `table t { a: int key (a)`               => "25: expected a column, `key`, `index`, `reference` or `}`"
  `table t { a: int key (a) } table t { }` => "34: there's already a table named t"
  `table t { a: int key (a) reference (a) to u }` => "43: there's no table named u"
  `table t { a: int b: text key (a) reference (b) to t }` => "45: these columns don't fit the key of t"
  `table t { a: int b: int key (a, b) reference (b) to t }` => "47: these columns don't fit the key of t"
}
