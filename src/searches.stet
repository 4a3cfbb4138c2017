// Finds the rows that meet some conditions, through an index or by scanning the table. Either way
// it reads only the ranges of keys that the conditions allow, and tests each row that it finds.
import ./batches
import ./conditions { Condition, Test }
import ./cursors { Cursor, Range }
import ./plans { Start }
import ./rows { Id }
import ./schemas { Index, Schema, Table }
import ./value_lists { ValueList }
import ./values { Row, Value }

// A search that's under way. `index` is a position in the table's indexes, or none for a scan.
pub data Search { index: Size?, remaining: Range }

// Returns the one value that a test accepts, if it accepts no others.
fn only_value(test: Test) -> Value? {
  match test {
    :is_null => some(:null)
    :compare(:equal, value) => value
    else => none
  }
}

// Returns the keys that begin with `leading`, and whose next value may pass the test.
fn range_of_test(index: Index, leading: [Value], test: Test) -> Range {
  all = rows.starting_with(rows.prefix(index, leading))
  nulls = rows.starting_with(rows.prefix(index, leading + [:null]))
  :compare(comparison, bound) = test else {
    return if test is :is_null { nulls } else { Range { low: nulls.high, high: all.high } }
  }

  equal = rows.starting_with(rows.prefix(index, leading + [bound]))
  match comparison {
    :equal => equal
    :unequal => Range { low: nulls.high, high: all.high }
    :below => Range { low: nulls.high, high: equal.low }
    :at_most => Range { low: nulls.high, high: equal.high }
    :above => Range { low: equal.high, high: all.high }
    :at_least => Range { low: equal.low, high: all.high }
  }
}

fn shortest_list(conditions: [Condition], column: Size) -> read ValueList? {
  var shortest: read ValueList? = none
  for each in conditions {
    :one_of(list) = each.test else continue
    if each.column != column { continue }
    if shortest is some(other) and other.rising.size <= list.rising.size { continue }
    shortest = list
  }

  shortest
}

// Returns the lowest listed value that can follow `leading` in a key that isn't below `low`.
fn first_listed(index: Index, leading: [Value], list: ValueList, low: [u8]) -> Value? {
  var end = rows.prefix(index, leading)
  leading_size = end.size
  passed = list.rising.partition_point(value => {
    end.truncate(leading_size)
    value.encode_to(edit end)
    end.push(values.above_all)
    end[..] <= low
  })

  list.rising.get(passed)
}

// Keys that a search reads without a gap, and the key that it skips to after them.
data Stretch { keys: Range, next: List<u8> }

fn Stretch.gap_until(next: [u8]) -> Stretch {
  Stretch { keys: Range { low: next, high: next }, next }
}

// Of the remaining keys below the result's `next`, only its `keys` can meet the conditions. Each
// column narrows those, up to the first that isn't fixed to one value. A list fixes its column to
// each value in turn, so without lists there's only one stretch.
fn first_stretch(index: Index, conditions: [Condition], remaining: Range) -> Stretch {
  var keys = copy remaining, next = copy remaining.high, leading = Row()
  for column in index.columns {
    var fixed: Value? = none
    for each in conditions {
      if each.column != column { continue }
      keys = keys.intersection(range_of_test(index, leading, each.test))
      if fixed is none { fixed = only_value(each.test) }
    }

    if keys.is_empty() { break }
    list = shortest_list(conditions, column) else {
      leading.push(fixed else break)
      continue
    }

    value = first_listed(index, leading, list, keys.low) else return Stretch.gap_until(next)
    is_wanted = conditions.all(each => each.column != column or each.test.accepts(value))
    leading.push(value)
    with_value = rows.starting_with(rows.prefix(index, leading))
    (keys, next) = (keys.intersection(with_value), with_value.high)
    if not is_wanted { return Stretch.gap_until(next) }
  }

  Stretch { keys, next }
}

fn Search.new(table: Table, index: Size?) -> Search {
  Search { index, remaining: rows.whole(searched_index(table, index)) }
}

fn searched_index(table: Table, position: Size?) -> read Index {
  from table

  if position is some(at) { table.indexes[at] } else { table.key }
}

fn Search.stretch(self, table: Table, conditions: [Condition]) -> Stretch {
  first_stretch(searched_index(table, @index), conditions, @remaining)
}

pub fn Search.is_finished(self) -> Bool { @remaining.is_empty() }

// Goes on from the first entry that isn't below this key. That passes over any listed values that
// no row has, so even with lists on several columns, there are at most two stretches for an entry.
fn Search.skip_to(edit self, edit cursor: Cursor, take key: List<u8>) {
  @remaining.low = key
  if @is_finished() { return }
  cursor.seek(@remaining.low)
  @remaining.low = if cursor.is_below(@remaining.high) { cursor.key() } else { @remaining.high }
}

// Returns how many rows the rest of the search would test.
fn Search.count(self, edit cursor: Cursor, table: Table, conditions: [Condition]) -> Int {
  var rest = copy self, count = 0
  while not rest.is_finished() {
    stretch = rest.stretch(table, conditions)
    count += cursor.count(stretch.keys)
    rest.skip_to(edit cursor, stretch.next)
  }

  count
}

// Chooses the cheapest search. An index costs a lookup for each of its entries in range.
pub fn choose(edit cursor: Cursor, table: Table, conditions: [Condition]) -> Search {
  var best: Size? = none, best_cost = Search(table, none).count(edit cursor, table, conditions)
  for at in 0..table.indexes.size {
    cost = Search(table, at).count(edit cursor, table, conditions) * batches.lookup_cost
    if cost < best_cost { (best, best_cost) = (at, cost) }
  }

  Search(table, best)
}

pub fn Search.text(self, edit cursor: Cursor, table: Table, conditions: [Condition]) -> Text {
  count = @count(edit cursor, table, conditions)
  amount = "{count} of {cursor.count(rows.whole(table.key)).with_noun("row", "rows")}"
  at = @index else return "scan {amount}"
  "look up {amount} by the index on {table.column_list(table.indexes[at])}"
}

// Tests up to `batch_size` more rows, and returns those that match and how many it tested.
fn Search.advance(
  edit self,
  edit cursor: Cursor,
  table: Table,
  tests: [Condition],
  batch_size: Size,
) -> (List<Id>, Size) {
  var matches = List<Id>(), candidates = List<Id>(), tested_count: Size = 0
  while tested_count < batch_size and not @is_finished() {
    Stretch { keys, next } = @stretch(table, tests)
    cursor.seek(keys.low)
    while tested_count < batch_size and cursor.is_below(keys.high) {
      if @index is not none {
        candidates.push(rows.id_of_entry(table, cursor.key()))
      } else if conditions.all_hold(tests, rows.decode(table, cursor.value())) {
        matches.push(cursor.key())
      }

      tested_count += 1
      cursor.next()
    }

    if cursor.is_below(keys.high) {
      @remaining.low = cursor.key()
    } else {
      @skip_to(edit cursor, next)
    }
  }

  candidates.sort()
  method = batches.begin_rows(edit cursor, candidates)
  for id in candidates {
    row = batches.read_row(edit cursor, method, table, id)
    if conditions.all_hold(tests, row) { matches.push(id) }
  }

  (matches, tested_count)
}

// The rows that matched in one batch, how many were tested, and what's left of the search.
pub data Batch { matches: List<Id>, tested_count: Size, rest: Search }

// Begins the search for a start's rows, or goes on with it.
pub fn next_batch(
  edit cursor: Cursor,
  schema: Schema,
  start: Start,
  begun: Search?,
  batch_size: Size,
) -> Batch {
  table = schema.tables[start.table]
  var search = begun else choose(edit cursor, table, start.conditions)
  (matches, tested_count) = search.advance(edit cursor, table, start.conditions, batch_size)
  Batch { matches, tested_count, rest: search }
}
