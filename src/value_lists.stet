// The values that an `in` lists. Their order and repeats in the plan make no difference.
import ./values { Value }

// `rising` has each member once, in the order that keys have.
pub type ValueList { members: Set<Value>, pub readonly rising: List<Value> }
  claim every value: Value { @members.has(value) == @rising.has(value) }

pub fn ValueList.new(written: [Value]) -> ValueList {
  claim every value: Value { result.rising.has(value) == written.has(value) }

  members = Set.of(written)
  ValueList { members, rising: members.keys().sorted_by(value => values.encode([value])) }
}

pub fn ValueList.has(self, value: Value) -> Bool { @members.has(value) }

// A `brief` text is only for people to read, since different lists may have the same one.
pub type Detail = full | brief

const brief_count = 5

pub fn ValueList.text(self, detail: Detail) -> Text {
  shown = if detail is :brief { @rising.first_items(brief_count) } else { @rising[..] }
  listed = shown.map(value => value.literal()).join(", ")
  if shown.size == @rising.size { return "({listed})" }
  "({listed}, ... {@rising.size.with_noun("value", "values")})"
}
