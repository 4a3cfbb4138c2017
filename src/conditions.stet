// A condition tests one column of a row.
import ./value_lists { Detail, ValueList }
import ./values { Value }

// Where one symbol begins with another, the longer is first, since they're tried in this order.
pub table Comparison | symbol: Str {
  equal              | "="
  unequal            | "!="
  at_most            | "<="
  below              | "<"
  at_least           | ">="
  above              | ">"
}

pub type Test = is_null | is_not_null | compare(Comparison, Value) | one_of(ValueList)

pub data Condition { column: Size, test: Test }

fn Comparison.holds<T: Ordered + Equal>(self, left: T, right: T) -> Bool {
  match self {
    :equal => left == right
    :unequal => left != right
    :at_most => left <= right
    :below => left < right
    :at_least => left >= right
    :above => left > right
  }
}

pub fn Test.accepts(self, value: Value) -> Bool {
  // As in SQL, no comparison accepts a null.
  claim if value is :null { result == (self is :is_null) }

  // Any other value is one that's not null.
  claim if value is not :null and self is :is_null | :is_not_null {
    result == (self is :is_not_null)
  }

  match self {
    :is_null => value is :null
    :is_not_null => value is not :null
    :compare(comparison, :int(bound)) => value is :int(number) and comparison.holds(number, bound)
    :compare(comparison, :text(bound)) => value is :text(text) and comparison.holds(text, bound)
    :compare(_, :null) => false
    :one_of(list) => value is not :null and list.has(value)
  }
}

// A list accepts just what `=` would accept for one of the values that were written in it.
pub proof fn list_acts_as_equals(written: [Value], value: Value) {
  claim if ValueList.new(written) returns list {
    Test.one_of(list).accepts(value)
      == any listed in written { Test.compare(:equal, listed).accepts(value) }
  }
}

pub fn Test.text(self, detail: Detail) -> Text {
  match self {
    :is_null => "is null"
    :is_not_null => "is not null"
    :compare(comparison, bound) => "{comparison.symbol} {bound.literal()}"
    :one_of(list) => "in {list.text(detail)}"
  }
}

pub fn all_hold(conditions: [Condition], row: [Value]) -> Bool {
  conditions.all(condition => condition.test.accepts(row[condition.column]))
}
