// Counts a copy's rows by the reason that each was first given, and its cleared references by cut.
// Then it lists the masks.
import ./clearings
import ./plans { Plan }
import ./problems { Damaged }
import ./stores { Store }

// The rows for each of the plan's starts, the plan's children and the schema's references.
data Counts { starts: List<Int>, children: List<Int>, parents: List<Int> }

fn add_one(edit counts: List<Int>, number: Size) {
  if number >= counts.size {
    fail Damaged { what: "a row's reason doesn't fit the copy's plan" }
  }

  counts[number] += 1
}

fn count_reasons(store: Store, plan: Plan) -> Counts {
  var counts = Counts {
    starts: List.filled(plan.starts.size, 0),
    children: List.filled(plan.children.size, 0),
    parents: List.filled(store.schema.references.size, 0),
  }

  store.work.for_each_reason(reason => match reason {
    :start(number) => add_one(edit counts.starts, number)
    :child(number, _) => add_one(edit counts.children, number)
    :parent(number, _) => add_one(edit counts.parents, number)
  })

  counts
}

// Returns the positions of the counts that aren't 0, with the largest first, and ties in order.
fn ranked(counts: [Int]) -> List<Int> {
  List.filled_by(counts.size, at => at).filter(at => counts[at] > 0).sorted_by(at => -counts[at])
}

fn amount(count: Int) -> Text { count.with_noun("row", "rows") }

pub fn summarize<E>(store: Store, print: fn(Str) fails E) {
  schema = store.schema
  plan = store.plan()
  counts = count_reasons(store, plan)
  for at, start in plan.starts {
    print("{start.text(schema, :brief)}: {amount(counts.starts[at])}")
  }

  for at, rule in plan.children { print("{rule.text(schema)}: {amount(counts.children[at])}") }
  for at in ranked(counts.parents) {
    print("required by {schema.references[at].text(schema)}: {amount(counts.parents[at])}")
  }

  for at, cut in plan.cuts {
    count = clearings.count(store.cleared, at, at + 1)
    print("{cut.text(schema)}: {count.with_commas()} cleared")
  }

  for mask in plan.masks { print(mask.text(schema)) }
}
