// Says why a row is in a copy, by following its reasons back to a starting condition.
import ./clearings
import ./older_releases
import ./plans { Plan }
import ./problems { Damaged, Refused }
import ./rows { Id }
import ./schemas { Schema, Table }
import ./stores { Store }
import ./work_lists { Found, Reason, WorkList }

// Reads a row's key, as it's given on the command line.
pub fn parse_id(table: Table, words: [Text]) -> Id {
  columns = table.key.columns
  if words.size != columns.size {
    fail Refused { message: "the key of {table.name} is {table.column_list(table.key)}" }
  }

  key = List.filled_by(words.size, at => {
    column = table.columns[columns[at]]
    column.kind.parse(words[at]) else fail Refused { message: "{column.name} has to be an int" }
  })

  rows.prefix(table.key, key)
}

fn broken_chain() -> Damaged { Damaged { what: "a row's reasons don't lead to a start" } }

// Visits the row with its reason, then the row that this names, and so on.
fn follow_reasons<E>(edit work: WorkList, id: [u8], visit: fn(Found) fails E) {
  var current: Id = id
  for _ in 0..work.size {
    reason = work.reason(current) else fail broken_chain()
    visit(Found { id: current, reason })
    match reason {
      :start(_) => return
      :child(_, earlier) | :parent(_, earlier) => current = earlier
    }
  }

  fail broken_chain()
}

fn describe(schema: Schema, plan: Plan, reason: Reason) -> Text {
  match reason {
    :start(number) => {
      start = plan.starts.get(number) else fail broken_chain()
      "matches: {start.text(schema, :brief)}"
    }
    :child(number, parent) => {
      rule = plan.children.get(number) else fail broken_chain()
      "is a child of {rows.name_of(schema, parent)}, by: {rule.text(schema)}"
    }
    :parent(number, child) => {
      reference = schema.references.get(number) else fail broken_chain()
      columns = schema.tables[reference.child].column_list(reference.index)
      "is required by {rows.name_of(schema, child)}, which refers to it in {columns}"
    }
  }
}

// Prints a line for each step from the row back to a start, and then one for each of the row's own
// references that was cleared.
pub fn explain<E>(edit store: Store, id: [u8], print: fn(Str) fails E) {
  schema = store.schema
  plan = store.plan()
  name = rows.name_of(schema, id)
  if store.rows.get(id) is none {
    fail Refused { message: "{name} isn't in {store.folder.name}" }
  }

  if store.work.reason(id) is none { return print("{name} was loaded after the extraction") }

  follow_reasons(edit store.work, id, step => {
    print("{rows.name_of(schema, step.id)} {describe(schema, plan, step.reason)}")
  })

  for number, cut in plan.cuts {
    recorded = clearings.former_parent(edit store.cleared, number, id) else continue
    reference = schema.references[cut.reference]
    parent_name = match older_releases.withhold_masked_key(recorded, plan, reference) {
      :known(parent) => rows.name_of(schema, parent)
      :withheld => "a row of {schema.tables[reference.parent].name}"
    }

    print("{name} referred to {parent_name}, cleared by: {cut.text(schema)}")
  }
}
