// A schema lists tables, with their keys, their indexes and the references between them.
import scan { Scanner }
import ./spaces
import ./syntax { Name }
import ./values { Kind }

pub data Column { name: Text, kind: Kind, is_optional: Bool }

// `space` is the number that its keys begin with (spaces.stet), and `columns` are positions in the
// table.
pub data Index { space: u32, columns: List<Size> }

// `indexes` includes one for each of the table's references.
pub data Table { name: Text, columns: List<Column>, key: Index, indexes: List<Index> }

// The index's columns, in a row of `child`, hold the key of a row of `parent`, unless one is null.
pub data Reference { child: Size, parent: Size, index: Index }

pub data Schema { source: Text, tables: List<Table>, references: List<Reference> }

pub fn Schema.find_table(self, name: Str) -> Size? {
  @tables.find_where(table => table.name == name)
}

pub fn Table.find_column(self, name: Str) -> Size? {
  @columns.find_where(column => column.name == name)
}

// Returns a list such as `(order_id, line)`.
pub fn Table.column_list(self, index: Index) -> Text {
  "({index.columns.map(at => copy @columns[at].name).join(", ")})"
}

// Returns a text such as `orders (customer) to customers`.
pub fn Reference.text(self, schema: Schema) -> Text {
  child = schema.tables[@child]
  "{child.name} {child.column_list(@index)} to {schema.tables[@parent].name}"
}

// The column is one of this reference's, may be null, and belongs to no other reference of its
// table.
pub spec fn Schema.may_clear(self, number: Size, column: Size) -> Bool {
  reference = @references.get(number) else return false
  table = @tables.get(reference.child) else return false
  reference.index.columns.has(column)
    and table.columns.get(column) is some(own)
    and own.is_optional
    and every at, other in @references {
      at == number or other.child != reference.child or not other.index.columns.has(column)
    }
}

// Returns the columns of the reference with this number that can be set to null, without changing
// what the row refers to in any other way.
pub fn Schema.clearable_columns(self, number: Size) -> List<Size> {
  claim every column: Size { result.has(column) == @may_clear(number, column) }

  reference = @references[number]
  reference.index.columns.filter(column => {
    @tables[reference.child].columns[column].is_optional and not @is_shared(number, column)
  })
}

// True if another reference of the same table has this column.
fn Schema.is_shared(self, number: Size, column: Size) -> Bool {
  child = @references[number].child
  for at, other in @references {
    if at != number and other.child == child and other.index.columns.has(column) { return true }
  }

  false
}

pub fn Schema.table_named(self, input: Scanner, name: Name) -> Size {
  @find_table(name.text) else fail input.error_at(name.at, "there's no table named {name.text}")
}

pub fn Table.column_named(self, input: Scanner, name: Name) -> Size {
  @find_column(name.text) else fail input.error_at(name.at, "{@name} has no column {name.text}")
}

pub fn Table.columns_named(self, input: Scanner, names: [Name]) -> List<Size> {
  var positions = List<Size>()
  for name in names {
    position = @column_named(input, name)
    if positions.has(position) { fail input.error_at(name.at, "{name.text} is listed twice") }
    positions.push(position)
  }

  positions
}

// A table as it's written, before its names are looked up. They may refer to what comes later.
data Draft {
  name: Name,
  columns: List<Column> = [],
  key: List<Name>? = none,
  indexes: List<List<Name>> = [],
  references: List<(List<Name>, Name)> = [],
}

fn parse_column(edit input: Scanner, name: Name) -> Column {
  kind = syntax.name(edit input, "int or text")
  Column {
    name: name.text,
    kind: Kind.from_name(kind.text) else fail input.error_at(kind.at, "expected int or text"),
    is_optional: input.eat_token("?"),
  }
}

fn Draft.parse_member(edit self, edit input: Scanner) {
  what = "a column, `key`, `index`, `reference` or `}`"
  word = syntax.name(edit input, what)
  if input.eat_token(":") {
    if @columns.any(column => column.name == word.text) {
      fail input.error_at(word.at, "{@name.text} already has a column {word.text}")
    }

    @columns.push(parse_column(edit input, word))
  } else if word.text == "key" {
    if @key is not none {
      fail input.error_at(word.at, "{@name.text} already has a key")
    }

    @key = syntax.column_names(edit input)
  } else if word.text == "index" {
    @indexes.push(syntax.column_names(edit input))
  } else if word.text == "reference" {
    columns = syntax.column_names(edit input)
    syntax.keyword(edit input, "to")
    @references.push((columns, syntax.name(edit input, "a table's name")))
  } else {
    fail input.error_at(word.at, "expected {what}")
  }
}

fn parse_draft(edit input: Scanner) -> Draft {
  syntax.keyword(edit input, "table")
  var draft = Draft { name: syntax.name(edit input, "a table's name") }
  input.expect_token("\{")
  while not input.eat_token("}") { draft.parse_member(edit input) }
  draft
}

fn Schema.add_table(edit self, input: Scanner, draft: Draft) {
  name = draft.name
  if @find_table(name.text) is not none {
    fail input.error_at(name.at, "there's already a table named {name.text}")
  }

  key_names = draft.key else fail input.error_at(name.at, "{name.text} has no key")
  key = Index { space: u32(@tables.size), columns: [] }
  var table = Table { name: name.text, columns: draft.columns, key, indexes: [] }
  table.key.columns = table.columns_named(input, key_names)
  if table.key.columns.any(at => table.columns[at].is_optional) {
    fail input.error_at(key_names[0].at, "a key's columns can't be optional")
  }

  @tables.push(table)
}

// Returns the table's index on these columns, and adds it if there's none.
fn Schema.index_on(edit self, input: Scanner, table: Size, names: [Name]) -> Index {
  columns = @tables[table].columns_named(input, names)
  if @tables[table].indexes.first_where(index => index.columns == columns) is some(index) {
    return index
  }

  space = spaces.first_index_number + u32(@tables.sum(each => each.indexes.size))
  index = Index { space, columns }
  @tables[table].indexes.push(index)
  index
}

fn Table.kinds(self, index: Index) -> List<Kind> { index.columns.map(at => @columns[at].kind) }

fn Schema.add_reference(edit self, input: Scanner, child: Size, names: [Name], target: Name) {
  parent = @table_named(input, target)
  reference = Reference { child, parent, index: @index_on(input, child, names) }
  if @tables[child].kinds(reference.index) != @tables[parent].kinds(@tables[parent].key) {
    fail input.error_at(names[0].at, "these columns don't fit the key of {target.text}")
  }

  @references.push_unique(reference)
}

pub fn parse(source: Str) -> Schema {
  claim if succeeds { result.source == source }

  var input = syntax.scanner(source)
  var drafts: List<Draft> = [parse_draft(edit input)]
  while syntax.has_more(edit input) { drafts.push(parse_draft(edit input)) }

  var schema = Schema { source, tables: [], references: [] }
  for draft in drafts { schema.add_table(input, draft) }
  for table, draft in drafts {
    for names in draft.indexes { _ = schema.index_on(input, table, names) }
    for (names, target) in draft.references { schema.add_reference(input, table, names, target) }
  }

  schema
}
