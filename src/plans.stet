// A plan says which rows to start from, which relationships bring in children, which references
// bring in nothing, and which columns are masked.
import scan { Scanner }
import ./conditions { Comparison, Condition, Test }
import ./schemas { Column, Reference, Schema, Table }
import ./syntax { Name }
import ./value_lists { Detail, ValueList }
import ./values { Kind, Value }

// Chooses the table's rows that meet all the conditions.
pub data Start { table: Size, conditions: List<Condition> }

// For each chosen parent, chooses the `limit` children that have the lowest keys, or all of them.
pub data Children { reference: Size, limit: Size? }

// The reference brings in no rows. Where it leads out of the copy, `columns` are set to null.
pub data Cut { reference: Size, columns: List<Size> }

// It has a column to clear, and its columns are just those that may be cleared.
pub spec fn Cut.suits(self, schema: Schema) -> Bool {
  not @columns.is_empty()
    and every column: Size { @columns.has(column) == schema.may_clear(@reference, column) }
}

// In the copy, `value` stands in for each of the column's values that isn't null. `written_at` is
// where it stands in the plan, since it may turn out not to suit the data.
pub data Mask { table: Size, column: Size, value: Value, written_at: scan.Position }

pub spec fn has_mask(masks: [Mask], table: Int, column: Int) -> Bool {
  any mask in masks { mask.table == table and mask.column == column }
}

// No column has two masks.
pub spec fn are_distinct(masks: [Mask]) -> Bool {
  every later, mask in masks {
    every at in 0..later {
      masks[at].table != mask.table or masks[at].column != mask.column
    }
  }
}

// Its column is in the schema, is no part of a key, and can hold its value.
pub spec fn Mask.suits(self, schema: Schema) -> Bool {
  table = schema.tables.get(@table) else return false
  column = table.columns.get(@column) else return false
  not table.key.columns.has(@column) and match @value {
    :null => column.is_optional
    :int(_) => column.kind is :int
    :text(_) => column.kind is :text
  }
}

fn Mask.is_on(self, table: Size, column: Size) -> Bool { @table == table and @column == column }

fn Mask.is_in(self, reference: Reference) -> Bool {
  @table == reference.child and reference.index.columns.has(@column)
}

// True if the mask may make this reference lead to another row. A null leads to none.
pub fn Mask.redirects(self, reference: Reference) -> Bool {
  @value is not :null and @is_in(reference)
}

pub data Plan {
  starts: List<Start>,
  children: List<Children>,
  cuts: List<Cut> = [],
  masks: List<Mask> = [],
}

pub fn Plan.is_cut(self, reference: Size) -> Bool { @cuts.any(cut => cut.reference == reference) }

// True if any of the reference's columns has a mask.
pub fn Plan.has_mask_on(self, reference: Reference) -> Bool {
  claim result
    == any column in reference.index.columns { has_mask(@masks, reference.child, column) }

  @masks.any(mask => mask.is_in(reference))
}

pub fn Start.text(self, schema: Schema, detail: Detail) -> Text {
  table = schema.tables[@table]
  if @conditions.is_empty() { return "start {table.name}" }
  tests = @conditions.map(each => "{table.columns[each.column].name} {each.test.text(detail)}")
  "start {table.name} where {tests.join(" and ")}"
}

pub fn Children.text(self, schema: Schema) -> Text {
  reference = schema.references[@reference]
  parent = schema.tables[reference.parent]
  child = schema.tables[reference.child]
  text = "children of {parent.name} in {child.name} {child.column_list(reference.index)}"
  if @limit is some(limit) { "{text} limit {limit}" } else { text }
}

pub fn Cut.text(self, schema: Schema) -> Text { "cut {schema.references[@reference].text(schema)}" }

pub fn Mask.text(self, schema: Schema) -> Text {
  table = schema.tables[@table]
  "mask {table.name} ({table.columns[@column].name}) with {@value.literal()}"
}

// Returns the plan in a standard form, without its comments and spacing. A copy resumes only if
// this is the same, so it has every value of each list.
pub fn Plan.text(self, schema: Schema) -> Text {
  var lines = @starts.map(start => start.text(schema, :full))
  lines += @children.map(rule => rule.text(schema))
  lines += @cuts.map(cut => cut.text(schema))
  lines += @masks.map(mask => mask.text(schema))
  lines.join("\n")
}

const number_bytes = ascii_set("-0123456789")

fn parse_int(edit input: Scanner) -> Int {
  at = syntax.next_offset(edit input)
  input.eat_word(number_bytes).to_int() else fail input.error_at(at, "expected an int")
}

// A quote inside the text is doubled.
fn parse_text(edit input: Scanner) -> Text {
  at = syntax.next_offset(edit input)
  if not input.eat("'") { fail input.error("expected a text in single quotes") }
  var text = ""
  loop {
    text.add(input.eat_until('\''))
    if not input.eat("'") { fail input.error_at(at, "this quote isn't closed") }
    if not input.eat("'") { return text }
    text.push('\'')
  }
}

fn parse_value(edit input: Scanner, kind: Kind) -> Value {
  match kind {
    :int => :int(parse_int(edit input))
    :text => :text(parse_text(edit input))
  }
}

fn parse_list(edit input: Scanner, kind: Kind) -> ValueList {
  var written = List<Value>()
  input.expect_token("(")
  loop {
    written.push(parse_value(edit input, kind))
    if not input.eat_token(",") { break }
  }

  input.expect_token(")")
  ValueList(written)
}

fn parse_test(edit input: Scanner, column: Column) -> Test {
  if syntax.eat_keyword(edit input, "is") {
    is_negated = syntax.eat_keyword(edit input, "not")
    syntax.keyword(edit input, "null")
    return if is_negated { :is_not_null } else { :is_null }
  }

  if syntax.eat_keyword(edit input, "in") { return :one_of(parse_list(edit input, column.kind)) }

  for comparison in Comparison.all {
    if not input.eat_token(comparison.symbol) { continue }
    return :compare(comparison, parse_value(edit input, column.kind))
  }

  fail syntax.expected(edit input, "a comparison or `is`")
}

fn parse_condition(edit input: Scanner, table: Table) -> Condition {
  name = syntax.name(edit input, "a column's name")
  column = table.column_named(input, name)
  Condition { column, test: parse_test(edit input, table.columns[column]) }
}

fn parse_table(edit input: Scanner, schema: Schema) -> Size {
  name = syntax.name(edit input, "a table's name")
  schema.table_named(input, name)
}

fn parse_start(edit input: Scanner, schema: Schema) -> Start {
  var start = Start { table: parse_table(edit input, schema), conditions: [] }
  if not syntax.eat_keyword(edit input, "where") { return start }
  loop {
    start.conditions.push(parse_condition(edit input, schema.tables[start.table]))
    if not syntax.eat_keyword(edit input, "and") { return start }
  }
}

fn find_reference(
  input: Scanner,
  schema: Schema,
  child: Size,
  names: [Name],
  parent: Size,
) -> Size {
  columns = schema.tables[child].columns_named(input, names)
  schema.references.find_where(each => {
    each.parent == parent and each.child == child and each.index.columns == columns
  }) else fail input.error_at(names[0].at, "the schema has no such reference")
}

fn parse_children(edit input: Scanner, schema: Schema, earlier: [Children]) -> Children {
  syntax.keyword(edit input, "of")
  parent = parse_table(edit input, schema)
  syntax.keyword(edit input, "in")
  child = parse_table(edit input, schema)
  names = syntax.column_names(edit input)
  reference = find_reference(input, schema, child, names, parent)
  if earlier.any(rule => rule.reference == reference) {
    fail input.error_at(names[0].at, "this relationship is listed twice")
  }

  if not syntax.eat_keyword(edit input, "limit") { return Children { reference, limit: none } }
  at = syntax.next_offset(edit input)
  limit =
    Size.of(parse_int(edit input)) else fail input.error_at(at, "expected a number of children")
  Children { reference, limit }
}

fn parse_cut(edit input: Scanner, schema: Schema, earlier: Plan) -> Cut {
  claim if succeeds { result.suits(schema) }

  child = parse_table(edit input, schema)
  names = syntax.column_names(edit input)
  syntax.keyword(edit input, "to")
  parent = parse_table(edit input, schema)
  reference = find_reference(input, schema, child, names, parent)
  if earlier.is_cut(reference) { fail input.error_at(names[0].at, "this cut is listed twice") }

  columns = schema.clearable_columns(reference)
  if columns.is_empty() {
    fail input.error_at(
      names[0].at,
      "a cut needs a column that may be null and belongs to no other reference",
    )
  }

  Cut { reference, columns }
}

fn parse_stand_in(edit input: Scanner, column: Column) -> Value {
  at = syntax.next_offset(edit input)
  if not syntax.eat_keyword(edit input, "null") { return parse_value(edit input, column.kind) }
  if not column.is_optional { fail input.error_at(at, "{column.name} can't be null") }
  :null
}

fn parse_mask(edit input: Scanner, schema: Schema, earlier: [Mask]) -> Mask {
  claim if succeeds {
    result.suits(schema) and not has_mask(earlier, result.table, result.column)
  }

  position = parse_table(edit input, schema)
  table = schema.tables[position]
  names = syntax.column_names(edit input)
  if names.size > 1 {
    fail input.error_at(names[1].at, "a mask names just one column")
  }

  name = names[0]
  column = table.column_named(input, name)
  if earlier.any(mask => mask.is_on(position, column)) {
    fail input.error_at(name.at, "{name.text} is already masked")
  }

  // A key is what tells a row from the others, and what its references and its reasons name it by.
  if table.key.columns.has(column) {
    fail input.error_at(name.at, "a key's columns can't be masked")
  }

  syntax.keyword(edit input, "with")
  at = syntax.next_offset(edit input)
  value = parse_stand_in(edit input, table.columns[column])
  Mask { table: position, column, value, written_at: scan.position(input.text, at) }
}

pub fn parse(source: Str, schema: Schema) -> Plan {
  claim if succeeds {
    every cut in result.cuts { cut.suits(schema) }
  }

  claim if succeeds {
    are_distinct(result.masks) and every mask in result.masks { mask.suits(schema) }
  }

  var input = syntax.scanner(source), plan = Plan { starts: [], children: [] }
  while syntax.has_more(edit input) {
    if syntax.eat_keyword(edit input, "start") {
      plan.starts.push(parse_start(edit input, schema))
    } else if syntax.eat_keyword(edit input, "children") {
      plan.children.push(parse_children(edit input, schema, plan.children))
    } else if syntax.eat_keyword(edit input, "cut") {
      plan.cuts.push(parse_cut(edit input, schema, plan))
    } else if syntax.eat_keyword(edit input, "mask") {
      plan.masks.push(parse_mask(edit input, schema, plan.masks))
    } else {
      fail syntax.expected(edit input, "`start`, `children`, `cut` or `mask`")
    }
  }

  if plan.starts.is_empty() { fail input.error("a plan needs a `start`") }
  plan
}
