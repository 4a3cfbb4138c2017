// What a plan asks of a source, in words for the proofs. Nothing here is built into the program.
import ./batches
import ./clearings { CutReference }
import ./masking
import ./plans { Plan, Start }
import ./rows { Id }
import ./schemas { Reference, Schema, Table }
import ./searches { Search }
import ./values { Row, Value }
import ./work_lists { Found }

// `source` has every row of the source, under its id.
pub data Request { schema: Schema, plan: Plan, source: Map<Id, Row> }

pub spec fn Request.is_for(self, schema: Schema) -> Bool { identical(@schema, schema) }

pub spec fn Request.has_row(self, table: Size, id: Id, row: Row) -> Bool {
  rows.is_in(id, table) and @source.get(id) == row
}

// The row is in the start's table, and meets all its conditions.
pub spec fn Request.matches(self, start: Start, id: Id) -> Bool {
  opaque
  row = @source.get(id) else return false
  rows.is_in(id, start.table) and every condition in start.conditions {
    row.get(condition.column) is some(value) and condition.test.accepts(value)
  }
}

pub spec fn Request.refers(self, reference: Reference, child: Id, parent: Id) -> Bool {
  row = @source.get(child) else return false
  rows.is_in(child, reference.child) and rows.refers_to(@schema, reference, row, parent)
}

// The rows that refer to this one, in order of key.
pub spec fn Request.children(self, reference: Reference, parent: Id) -> [Id] {
  opaque
  @source.keys().filter(child => @refers(reference, child, parent)).sorted()
}

// The row matches the plan's start that has this number.
pub spec fn Request.starts_at(self, number: Size, id: Id) -> Bool {
  @plan.starts.get(number) is some(start) and @matches(start, id)
}

// The plan's rule that has this number chooses the child, if the parent is chosen.
pub spec fn Request.chooses(self, number: Size, parent: Id, child: Id) -> Bool {
  opaque
  rule = @plan.children.get(number) else return false
  reference = @schema.references.get(rule.reference) else return false
  children = @children(reference, parent)
  rows.is_in(parent, reference.parent) and any rank in 0..children.size {
    children[rank] == child and rank < (rule.limit else children.size)
  }
}

// The child refers to the parent, by the schema's reference that has this number, which isn't cut.
pub spec fn Request.requires(self, number: Size, child: Id, parent: Id) -> Bool {
  opaque
  @schema.references.get(number) is some(reference)
    and @refers(reference, child, parent)
    and every cut in @plan.cuts { cut.reference != number }
}

// The child refers to the parent, by the reference of the plan's cut that has this number.
pub spec fn Request.refers_by_cut(self, number: Size, child: Id, parent: Id) -> Bool {
  opaque
  cut = @plan.cuts.get(number) else return false
  @schema.references.get(cut.reference) is some(reference) and @refers(reference, child, parent)
}

// `found` is just what the child refers to by the plan's first `count` cuts.
pub spec fn Request.are_cut(self, child: Id, count: Int, found: [CutReference]) -> Bool {
  (every each in found { @refers_by_cut(each.cut, child, each.parent) })
    and every number: Size, parent: Id {
      if number < count and @refers_by_cut(number, child, parent) {
        any each in found { each.cut == number and each.parent == parent }
      }
    }
}

// These rows are in the source, and `found` is just what they require by the schema's first
// `count` references, each with its reason.
pub spec fn Request.are_required_by(self, children: [Id], count: Int, found: [Found]) -> Bool {
  (every each in found {
    each.reason is :parent(number, child)
      and children.has(child)
      and @requires(number, child, each.id)
  })
    and every child in children {
      @source.has(child) and every number: Size, parent: Id {
        if number < count and @requires(number, child, parent) {
          any each in found { each.id == parent }
        }
      }
    }
}

// The search has yet to come to this row. One that hasn't begun is none.
pub spec fn Request.is_ahead(self, start: Start, search: Search?, id: Id) -> Bool {
  begun = search else return true
  begun.remaining.has(@searched_key(start, begun.index, id))
}

// A scan goes through the rows' ids, and any other search through the entries of an index.
spec fn Request.searched_key(self, start: Start, position: Size?, id: Id) -> [u8] {
  opaque
  at = position else return id
  table = @schema.tables.get(start.table) else return id
  index = table.indexes.get(at) else return id
  rows.laid_out(index.space, @source.get(id) else [], index.columns + table.key.columns)
}

// What the proofs assume of the source: that each read so far has agreed with its rows.
pub spec fn Request.was_read_rightly(self) -> Bool {
  @had_right_rows() and @had_right_children() and @had_right_matches()
}

spec fn Request.had_right_rows(self) -> Bool {
  every batches.read_row(_, _, _, id) returned row { @source.get(id) == row }
}

spec fn Request.had_right_children(self) -> Bool {
  every batches.read_child(_, _, _, reference, parent, taken) returned child {
    child == @children(reference, parent).get(taken)
  }
}

// A search returns only rows that match, and passes over none that do.
spec fn Request.had_right_matches(self) -> Bool {
  every searches.next_batch(_, _, start, begun, _) returned batch {
    (every id in batch.matches { @matches(start, id) }) and every id in @source.keys() {
      if @matches(start, id) and @is_ahead(start, begun, id) {
        batch.matches.has(id) or @is_ahead(start, batch.rest, id)
      }
    }
  }
}

// The source's row that has this id has been written to its own table, as it is but for its
// masks.
pub spec fn Request.was_written(self, id: Id) -> Bool {
  any rows.insert(_, _, table, row) returned _ { @is_row(id, table, row) }
}

pub spec fn Request.were_written(self, ids: [Id]) -> Bool {
  every id in ids { @was_written(id) }
}

pub spec fn Request.is_table_of(self, id: Id, table: Table) -> Bool {
  id.be32(0) is some(space) and @schema.tables.get(space) is some(own) and identical(own, table)
}

spec fn Request.is_row(self, id: Id, table: Table, row: [Value]) -> Bool {
  @is_table_of(id, table) and @is_masked_form(id, row)
}

// This is the source's row that has this id, with the plan's masks applied.
pub spec fn Request.is_masked_form(self, id: Id, row: [Value]) -> Bool {
  opaque
  stored = @source.get(id) else return false
  id.be32(0) is some(space) and masking.is_masked_form(row, stored, @plan.masks, space)
}
