// A slow, plain model of an extraction, written from the spec. It shares no logic with the engine.
import random
import ./values { Row, Value }

// `a` and `b` refer to each other, `a` refers to itself, `b` refers to `a` in two ways, and there
// are text keys and keys of two columns. Every table's key comes first, and its `tag` last.
pub const schema_source = """
  table a \{
    id: int  up: int?  b_id: text?  tag: int
    key (id)  index (tag)  reference (up) to a  reference (b_id) to b
  }
  table b \{
    id: text  owner: int  helper: int?  c_b: text?  c_n: int?  tag: int
    key (id)  reference (owner) to a  reference (helper) to a  reference (c_b, c_n) to c
  }
  table c \{
    b_id: text  n: int  tag: int
    key (b_id, n)  reference (b_id) to b
  }
  """

pub const table_names: List<Text> = ["a", "b", "c"]

pub table Link | child: Size | first: Size | width: Size | parent: Size | words: Str {
  up           | 0           | 1           | 1           | 0            | "a in a (up)"
  b_id         | 0           | 2           | 1           | 1            | "b in a (b_id)"
  owner        | 1           | 1           | 1           | 0            | "a in b (owner)"
  helper       | 1           | 2           | 1           | 0            | "a in b (helper)"
  pair         | 1           | 3           | 2           | 2            | "c in b (c_b, c_n)"
  part         | 2           | 0           | 1           | 1            | "b in c (b_id)"
}

// Each column of these may be null, and belongs to no other reference.
const cut_lines: List<(Link, Text)> = [
  (:up, "cut a (up) to a"),
  (:b_id, "cut a (b_id) to b"),
  (:helper, "cut b (helper) to a"),
  (:pair, "cut b (c_b, c_n) to c"),
]

pub fn Link.joins(self, child: Row, parent: Row) -> Bool {
  child[@first..@first + @width] == parent[..@width]
}

// Asks for the rows that have any of these values, in their first column or else as their tag.
pub data Wish { table: Size, is_by_key: Bool, values: List<Value> }

// Each copied row of the table gets this value in the column, unless it has a null there.
pub data Disguise { table: Size, column: Size, value: Value }

const column_names: List<List<Text>> = [
  ["id", "up", "b_id", "tag"],
  ["id", "owner", "helper", "c_b", "c_n", "tag"],
  ["b_id", "n", "tag"],
]

// Each table's rows are in order of key.
pub data World {
  tables: List<List<Row>>,
  starts: List<Wish>,
  limits: Map<Link, Size?>,
  cuts: Map<Link, Text> = Map(),
  masks: List<Disguise> = [],
}

const tag_count = 9

fn or_null(edit rng: random.Rng, value: Value) -> Value {
  if rng.below(2) == 0 { :null } else { value }
}

// Half of these have one value. The rest have a few, in any order, and perhaps with repeats.
fn random_wish(edit rng: random.Rng) -> Wish {
  table = rng.below(3)
  is_by_key = rng.below(3) == 0
  count = if rng.below(2) == 0 { 1 } else { 2 + rng.below(3) }
  wanted: List<Value> = List.filled_by(count, _ => {
    n = rng.below(tag_count)
    if not is_by_key { :int(n) } else if table == 0 { :int(n - 4) } else { :text("x".repeat(n)) }
  })

  Wish { table, is_by_key, values: wanted }
}

fn Wish.source(self) -> Text {
  column = if not @is_by_key { "tag" } else if @table == 2 { "b_id" } else { "id" }
  listed = @values.map(value => value.literal()).join(", ")
  test = if @values.size == 1 { "= {listed}" } else { "in ({listed})" }
  "start {table_names[@table]} where {column} {test}\n"
}

pub fn random_world(seed: u64) -> World {
  var rng = random.new(seed), world = World { tables: [[], [], []], starts: [], limits: Map() }
  size = 1 + rng.below(12)
  a_ids: List<Value> = List.filled_by(size, n => :int(n - 3))
  b_ids: List<Value> = List.filled_by(size, n => :text("x".repeat(n)))
  for n in 0..size {
    up = or_null(edit rng, a_ids[rng.below(size)])
    b_id = or_null(edit rng, b_ids[rng.below(size)])
    world.tables[0].push([a_ids[n], up, b_id, :int(rng.below(tag_count))])

    owner = a_ids[rng.below(1 + size / 3)]  // A few parents have many children.
    helper = or_null(edit rng, a_ids[rng.below(size)])
    c_b = or_null(edit rng, b_ids[rng.below(size)])
    c_n = or_null(edit rng, :int(rng.below(2)))
    world.tables[1].push([b_ids[n], owner, helper, c_b, c_n, :int(rng.below(tag_count))])

    for part in 0..2 {
      world.tables[2].push([b_ids[n], :int(part), :int(rng.below(tag_count))])
    }
  }

  for _ in 0..1 + rng.below(2) { world.starts.push(random_wish(edit rng)) }
  for link in Link.all {
    if rng.below(2) == 0 { world.limits[link] = Size.of(rng.below(4) - 1) }
  }

  world
}

// The same world, with one to four cuts in any order.
pub fn World.with_cuts(take self, seed: u64) -> World {
  var rng = random.new(~seed), lines = copy cut_lines
  rng.shuffle(edit lines)
  World { ..self, cuts: Map.of_pairs(lines[..1 + rng.below(lines.size)]) }
}

// The same world, with one to eight masks in any order. They replace tags, which the starts go by,
// and put null in references.
pub fn World.with_masks(take self, seed: u64) -> World {
  var rng = random.new(seed +% 1), masks = List<Disguise>()
  for table, names in column_names {
    masks.push(Disguise { table, column: names.size - 1, value: :int(rng.below(2 * tag_count)) })
  }

  for (link, _) in cut_lines {
    for column in link.first..link.first + link.width {
      masks.push(Disguise { table: link.child, column, value: :null })
    }
  }

  rng.shuffle(edit masks)
  masks.truncate(1 + rng.below(masks.size))
  World { ..self, masks }
}

// The same world, with one or two columns of references masked by values that the source has.
pub fn World.with_redirections(take self, seed: u64) -> World {
  var rng = random.new(seed +% 2), masks = List<Disguise>()
  for _ in 0..2 {
    link = Link.all[rng.below(Link.all.size - 1)]  // The last is a part of its table's key.
    parents = @tables[link.parent]
    offset = rng.below(link.width)
    column = link.first + offset
    if masks.any(mask => mask.table == link.child and mask.column == column) { continue }
    masks.push(Disguise {
      table: link.child,
      column,
      value: parents[rng.below(parents.size)][offset],
    })
  }

  World { ..self, masks }
}

pub fn World.plan_source(self) -> Text {
  var text = ""
  for mask in @masks {
    column = column_names[mask.table][mask.column]
    text.add("mask {table_names[mask.table]} ({column}) with {mask.value.literal()}\n")
  }

  for start in @starts { text.add(start.source()) }
  for _, line in @cuts { text.add("{line}\n") }
  for link, limit in @limits {
    text.add("children of {link.words}")
    text.add(if limit is some(count) { " limit {count}\n" } else { "\n" })
  }

  text
}

// A table's position and a row's.
pub type Place = (Size, Size)

pub fn World.starting_rows(self, start: Wish) -> List<Place> {
  var places = List<Place>()
  for at, row in @tables[start.table] {
    value = row[if start.is_by_key { 0 } else { row.size - 1 }]
    if start.values.has(value) { places.push((start.table, at)) }
  }

  places
}

pub fn World.chosen_children(self, link: Link, parent: Place) -> List<Place> {
  var places = List<Place>()
  if link.parent != parent.0 or not @limits.has(link) { return places }
  for at, row in @tables[link.child] {
    if link.joins(row, @tables[parent.0][parent.1]) and places.size != @limits[link] {
      places.push((link.child, at))
    }
  }

  places
}

pub fn World.parent(self, link: Link, child: Place) -> Place? {
  if link.child != child.0 { return none }
  (
    link.parent,
    try @tables[link.parent].find_where(row => link.joins(@tables[child.0][child.1], row)),
  )
}

// Applies every rule to every row, until nothing changes.
fn World.included(self) -> Set<Place> {
  var chosen = Set.of(@starts.flat_map(start => @starting_rows(start))), required = Set<Place>()
  loop {
    size_before = chosen.size + required.size
    for link in Link.all {
      for place in chosen.keys() { chosen.extend(@chosen_children(link, place)) }
      if @cuts.has(link) { continue }
      for place in chosen.union(required) {
        if @parent(link, place) is some(parent) { required.add(parent) }
      }
    }

    if chosen.size + required.size == size_before { break }
  }

  chosen.union(required)
}

// Each reference that's cleared, and the row that it referred to.
pub fn World.cleared(self) -> Map<(Link, Place), Place> {
  included = @included()
  var cleared = Map<(Link, Place), Place>()
  for link, _ in @cuts {
    for place in included {
      parent = @parent(link, place) else continue
      if not included.has(parent) { cleared[(link, place)] = parent }
    }
  }

  cleared
}

// A copy mustn't say what such a reference held before it was cleared.
pub fn World.has_mask_on(self, link: Link) -> Bool {
  @masks.any(
    mask => mask.table == link.child and link.first <= mask.column < link.first + link.width
  )
}

pub fn World.expected_copy(self) -> List<List<Row>> {
  var changed = copy @tables
  for (link, (table, at)), _ in @cleared() {
    for column in link.first..link.first + link.width { changed[table][at][column] = :null }
  }

  for mask in @masks {
    for edit row in changed[mask.table] {
      if row[mask.column] != :null { row[mask.column] = mask.value }
    }
  }

  var tables: List<List<Row>> = [[], [], []]
  for (table, at) in @included().keys().sorted() { tables[table].push(changed[table][at]) }

  tables
}

// True if some row has a reference with no null in it, which leads to no row.
pub fn has_dangling_reference(tables: [List<Row>]) -> Bool {
  Link.all.any(link => tables[link.child].any(child => {
    not child[link.first..link.first + link.width].has(:null)
      and not tables[link.parent].any(parent => link.joins(child, parent))
  }))
}
