// Finds the rows that meet some conditions, through an index or by scanning the table. Either way
// it reads only the range of keys that the conditions allow, and tests each row that it finds.
import ./batches
import ./conditions { Condition, Test }
import ./cursors { Cursor, Range }
import ./plans { Start }
import ./rows { Id }
import ./schemas { Index, Schema, Table }
import ./values { Row, Value }

// A search that's under way. `index` is a position in the table's indexes, or none for a scan.
pub data Search { index: Size?, remaining: Range }

// Returns the one value that a test accepts, if it accepts no others.
fn only_value(test: Test) -> Value? {
  match test {
    :is_null => some(:null)
    :compare(:equal, value) => value
    else => none
  }
}

// Returns the keys that begin with `leading`, and whose next value may pass the test.
fn range_of_test(index: Index, leading: [Value], test: Test) -> Range {
  all = rows.starting_with(rows.prefix(index, leading))
  nulls = rows.starting_with(rows.prefix(index, leading + [:null]))
  :compare(comparison, bound) = test else {
    return if test is :is_null { nulls } else { Range { low: nulls.high, high: all.high } }
  }

  equal = rows.starting_with(rows.prefix(index, leading + [bound]))
  match comparison {
    :equal => equal
    :unequal => Range { low: nulls.high, high: all.high }
    :below => Range { low: nulls.high, high: equal.low }
    :at_most => Range { low: nulls.high, high: equal.high }
    :above => Range { low: equal.high, high: all.high }
    :at_least => Range { low: equal.low, high: all.high }
  }
}

// Returns a range of the index that has every row that meets the conditions. Each column narrows
// it, up to the first that isn't fixed to one value.
fn range_of(index: Index, conditions: [Condition]) -> Range {
  var range = rows.whole(index), leading = Row()
  for column in index.columns {
    tests = conditions.filter(each => each.column == column).map(each => copy each.test)
    for test in tests {
      range = range.intersection(range_of_test(index, leading, test))
    }

    leading.push(tests.filter_map(only_value).first() else break)
  }

  range
}

// Chooses the cheapest search. An index costs a lookup for each of its entries in range.
pub fn choose(edit cursor: Cursor, table: Table, conditions: [Condition]) -> Search {
  var best = Search { index: none, remaining: range_of(table.key, conditions) }
  var best_cost = cursor.count(best.remaining)
  for at, index in table.indexes {
    range = range_of(index, conditions)
    cost = cursor.count(range) * batches.lookup_cost
    if cost < best_cost {
      (best, best_cost) = (Search { index: at, remaining: range }, cost)
    }
  }

  best
}

pub fn Search.text(self, edit cursor: Cursor, table: Table) -> Text {
  amount =
    "{cursor.count(@remaining)} of {cursor.count(rows.whole(table.key)).with_noun("row", "rows")}"
  at = @index else return "scan {amount}"
  "look up {amount} by the index on {table.column_list(table.indexes[at])}"
}

pub fn Search.is_finished(self) -> Bool { @remaining.is_empty() }

// Tests up to `batch_size` more rows, and returns those that match and how many it tested.
fn Search.advance(
  edit self,
  edit cursor: Cursor,
  table: Table,
  tests: [Condition],
  batch_size: Size,
) -> (List<Id>, Size) {
  var matches = List<Id>(), candidates = List<Id>(), tested_count: Size = 0
  cursor.seek(@remaining.low)
  while tested_count < batch_size and cursor.is_below(@remaining.high) {
    if @index is not none {
      candidates.push(rows.id_of_entry(table, cursor.key()))
    } else if conditions.all_hold(tests, rows.decode(table, cursor.value())) {
      matches.push(cursor.key())
    }

    tested_count += 1
    cursor.next()
  }

  @remaining.low = if cursor.is_below(@remaining.high) { cursor.key() } else { @remaining.high }
  candidates.sort()
  method = batches.begin_rows(edit cursor, candidates)
  for id in candidates {
    row = batches.read_row(edit cursor, method, table, id)
    if conditions.all_hold(tests, row) { matches.push(id) }
  }

  (matches, tested_count)
}

// The rows that matched in one batch, how many were tested, and what's left of the search.
pub data Batch { matches: List<Id>, tested_count: Size, rest: Search }

// Begins the search for a start's rows, or goes on with it.
pub fn next_batch(
  edit cursor: Cursor,
  schema: Schema,
  start: Start,
  begun: Search?,
  batch_size: Size,
) -> Batch {
  table = schema.tables[start.table]
  var search = begun else choose(edit cursor, table, start.conditions)
  (matches, tested_count) = search.advance(edit cursor, table, start.conditions, batch_size)
  Batch { matches, tested_count, rest: search }
}
