import ./schemas
import ./trees { Tuning }

// Makes a tree of rows in the working folder, which has what `fill` inserts and is ready to read.
pub fn filled_tree<E>(name: Str, tuning: Tuning, fill: fn(edit Tree, io.Folder) fails E) -> Tree {
  folder = io.Folder.open_to_edit(".")
  var tree = trees.open(folder, name, trees.Saved {}, tuning, :by_number)
  fill(edit tree, folder)
  tree.flush(folder)
  tree
}

const schema_source = """
  table p \{ name: text  n: int  key (n, name) }
  table c \{ id: text  name: text?  n: int?  key (id)  reference (n, name) to p }
  """

// An extraction follows references from the rows, and the checks follow them from the indexes.
test "a row and its index entry lead to the same parent, and back" (
  id: Text,
  name: Text?,
  n: Int?,
) {
  schema = schemas.parse(schema_source)
  (table, reference) = (schema.tables[1], schema.references[0])
  row: Row = [
    :text(id),
    name.map(text => Value.text(text)) else :null,
    n.map(number => Value.int(number)) else :null,
  ]
  entry = entry_of(table, reference.index, row)
  expect id_of_entry(table, entry) == id_of(table, row)

  parent: Id? = if row.has(:null) { none } else { id_of(schema.tables[0], row[1..]) }
  expect parent_of(schema, reference, row) == parent
  expect parent_of_entry(schema, reference, entry) == parent
  if parent is some(key) { expect entry.starts_with(children_prefix(reference, key)) }
}

test "a row of the wrong size is damage, and so is an id of no table" {
  schema = schemas.parse(schema_source)
  expect decode(
    schema.tables[0],
    values.encode(List.filled(each(0, 1, 3), Value.null)),
  ) fails Damaged { .. }
  expect table_of_id(schema, prefix(schema.references[0].index, [])) fails Damaged { .. }
}
