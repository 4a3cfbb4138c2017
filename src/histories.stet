// What a work list has to hold at each stage of an extraction, in words for the proofs. Nothing
// here is built into the program.
part proofs/histories

import ./clearings { CutReference }
import ./masking
import ./plans { Plan }
import ./progress { Progress, Stage }
import ./requests { Request }
import ./rows { Id }
import ./searches { Search }
import ./values { Row, Value }
import ./work_lists { Found }

// `list` is all that the work list ever holds, through any number of runs. At each moment it has
// the first `size` rows of that.
pub data History { request: Request, list: List<Found> }

// What the proofs assume: that the source and the work list have so far answered as this says.
pub spec fn History.is_real(self) -> Bool {
  @request.was_read_rightly() and work_lists.holds(@list)
}

pub spec fn History.is_listed(self, id: Id, size: Int) -> Bool {
  work_lists.place(@list, id) < size <= @list.size
}

// The row is listed, and not just as a required parent.
pub spec fn History.is_chosen(self, id: Id, size: Int) -> Bool {
  @is_listed(id, size) and @list[work_lists.place(@list, id)].reason is not :parent(_, _)
}

// The reason is true, and any row that it names is among the first `size`. Only a chosen row can be
// the reason for a child.
pub spec fn History.is_true(self, found: Found, size: Int) -> Bool {
  match found.reason {
    :start(number) => @request.starts_at(number, found.id)
    :child(number, parent) =>
      @request.chooses(number, parent, found.id) and @is_chosen(parent, size)
    :parent(number, child) => @request.requires(number, child, found.id) and @is_listed(child, size)
  }
}

// No row is listed twice, and each has a true reason that names only an earlier row.
pub spec fn History.is_explained(self, size: Size) -> Bool {
  size <= @list.size and every at in 0..size {
    work_lists.place(@list, @list[at].id) == at and @is_true(@list[at], at)
  }
}

// The rows from `first` on are all required parents, or else none is.
pub spec fn History.are_required(self, first: Size, size: Size, is_required: Bool) -> Bool {
  size <= @list.size
    and every at in first..size { (@list[at].reason is :parent(_, _)) == is_required }
}

// The rows that match the plan's first `count` starts are chosen.
pub spec fn History.has_starts(self, count: Int, size: Size) -> Bool {
  every number: Size, id: Id {
    if number < count and @request.starts_at(number, id) { @is_chosen(id, size) }
  }
}

// Each chosen row among the first `count` has had its children chosen.
pub spec fn History.has_children(self, count: Size, size: Size) -> Bool {
  every number: Size, parent: Id, child: Id {
    if @is_chosen(parent, count) and @request.chooses(number, parent, child) {
      @is_chosen(child, size)
    }
  }
}

// Each of the first `count` rows is in the source, and each row that it requires is listed.
pub spec fn History.has_parents(self, count: Size, size: Size) -> Bool {
  (every id: Id {
    if @is_listed(id, count) { @request.source.has(id) }
  })
    and every number: Size, child: Id, parent: Id {
      if @is_listed(child, count) and @request.requires(number, child, parent) {
        @is_listed(parent, size)
      }
    }
}

// The list has all that it should at this stage, and nothing that it shouldn't.
pub spec fn History.is_right_at(self, stage: Stage, size: Size) -> Bool {
  opaque

  claim if result { size <= @list.size }

  start_count = @request.plan.starts.size
  @is_explained(size) and match stage {
    :starting(number, search) => @are_required(0, size, false)
      and @has_starts(number, size)
      and every id: Id {
        if @request.starts_at(number, id) {
          @is_chosen(id, size) or @request.is_ahead(@request.plan.starts[number], search, id)
        }
      }
    :adding_children(next) => next <= size
      and @are_required(0, size, false)
      and @has_starts(start_count, size)
      and @has_children(next, size)
    :adding_parents(next) => next <= size
      and @has_starts(start_count, size)
      and @has_children(size, size)
      and @has_parents(next, size)
    :clearing(next) => next <= size
      and not @request.plan.cuts.is_empty()
      and @has_starts(start_count, size)
      and @has_children(size, size)
      and @has_parents(size, size)
    :finished =>
      @has_starts(start_count, size) and @has_children(size, size) and @has_parents(size, size)
  }
}

// A new copy's list is right, and `extraction.extract` claims that each commit keeps it so.
pub proof fn empty_list_is_right(history: History) {
  claim history.is_right_at(Progress {}.stage, 0)
}

// A finished list has no row twice. Each of its rows is in the source, and refers only to its rows,
// unless the reference is cut.
pub proof fn finished_list_is_consistent(history: History, size: Size) {
  require history.is_right_at(:finished, size)

  spec ids = history.list[..size].map(each => each.id)
  claim every later in 0..size {
    every at in 0..later { ids[at] != ids[later] }
  }

  claim every child in ids {
    history.request.source.has(child)
      and every number, reference in history.request.schema.references {
        (any cut in history.request.plan.cuts { cut.reference == number }) or every parent: Id {
          if history.request.refers(reference, child, parent) { ids.has(parent) }
        }
      }
  }
}

// Two extractions of one plan from one source end with the same rows, however their work was split
// into batches and runs, and in whatever order they found them.
pub proof fn finished_lists_agree(
  first: History,
  first_size: Size,
  second: History,
  second_size: Size,
) {
  require identical(first.request, second.request)
  require first.is_right_at(:finished, first_size), second.is_right_at(:finished, second_size)

  claim every id: Id {
    first.is_listed(id, first_size) == second.is_listed(id, second_size)
  }

  has_no_extra_rows(first, first_size, second, second_size)
  has_no_extra_rows(second, second_size, first, first_size)
}

// How many of the list's rows have been copied at this stage.
pub spec fn copied_count(plan: Plan, stage: Stage, size: Size) -> Size {
  match stage {
    :starting(_, _) | :adding_children(_) => 0
    :adding_parents(next) => if plan.cuts.is_empty() { next } else { 0 }
    :clearing(next) => next
    :finished => size
  }
}

// The child refers to the parent by this cut, and the parent isn't among the first `size` rows.
pub spec fn History.leads_out(self, number: Size, child: Id, parent: Id, size: Size) -> Bool {
  @request.refers_by_cut(number, child, parent) and not @is_listed(parent, size)
}

// The column belongs to a cut whose reference leads out of the copy, in this row.
pub spec fn History.clears(self, id: Id, column: Int, size: Size) -> Bool {
  any number: Size, parent: Id {
    @leads_out(number, id, parent, size)
      and @request.plan.cuts.get(number) is some(cut)
      and any own in cut.columns { own == column }
  }
}

// The row has null in the columns that are cleared, and the source's values in all the others,
// as the masks show them.
pub spec fn History.is_copy_of(self, id: Id, row: [Value], size: Size) -> Bool {
  opaque
  stored = @request.source.get(id) else return false
  table = id.be32(0) else return false
  row.size == stored.size and every at in 0..row.size {
    real = if @clears(id, at, size) { Value.null } else { stored[at] }
    masking.shows(@request.plan.masks, table, at, real, row[at])
  }
}

// So what follows holds of the rows that are written without cuts, too.
pub proof fn masked_row_is_a_copy(history: History, size: Size, id: Id, row: Row) {
  require history.request.plan.cuts.is_empty(), history.request.is_masked_form(id, row)
  claim history.is_copy_of(id, row, size)
}

// A masked column gives away nothing but whether it's null.
pub proof fn no_masked_value_is_kept(history: History, size: Size, id: Id, row: Row) {
  require plans.are_distinct(history.request.plan.masks), history.is_copy_of(id, row, size)

  claim every mask in history.request.plan.masks {
    if rows.is_in(id, mask.table) and row.get(mask.column) is some(value) {
      value is :null or value == mask.value
    }
  }
}

// A value differs from the source's only where its column is masked, or a cut has cleared it. A
// null never does.
pub proof fn no_other_value_changes(history: History, size: Size, id: Id, table: Size, row: Row) {
  require rows.is_in(id, table), history.is_copy_of(id, row, size)

  claim history.request.source.get(id) is some(stored) and every at, value in row {
    value == stored[at]
      or (stored[at] is not :null
        and (plans.has_mask(history.request.plan.masks, table, at) or history.clears(id, at, size)))
  }
}

// Once a row of a finished list is cleared, whatever it still refers to is listed, even by a cut.
// That leaves out a reference that's masked with a value, which `extraction.finish` checks.
pub proof fn no_reference_dangles(
  history: History,
  size: Size,
  id: Id,
  row: Row,
  number: Size,
  parent: Id,
) {
  spec schema = history.request.schema

  require every cut in history.request.plan.cuts { cut.suits(schema) }
  require history.is_right_at(:finished, size),
    history.is_listed(id, size),
    history.is_copy_of(id, row, size)
  require number < schema.references.size, rows.is_in(id, schema.references[number].child)
  require every at in schema.references[number].index.columns { at < row.size }
  require every mask in history.request.plan.masks {
    mask.value is :null
      or mask.table != schema.references[number].child
      or not schema.references[number].index.columns.has(mask.column)
  }

  claim if rows.refers_to(schema, schema.references[number], row, parent) {
    history.is_listed(parent, size)
  }

  reference = schema.references[number]
  stored = history.request.source[id]
  if rows.refers_to(schema, reference, row, parent) {
    space = schema.tables[reference.parent].key.space
    rows.same_values_same_key(space, stored, row, reference.index.columns)

    // None of its columns is null, so none was cleared, and the source has this reference too.
    prove history.request.refers(reference, id, parent)
    if history.request.plan.cuts.find_where(cut => cut.reference == number) is some(at) {
      column = history.request.plan.cuts[at].columns[0]
      prove reference.index.columns.has(column)

      // So if the parent weren't listed, this cut would have cleared that column.
      prove history.request.refers_by_cut(at, id, parent)
      prove not history.clears(id, column, size)
    } else {
      prove history.request.requires(number, id, parent)
    }
  }
}

// A reference to a listed row keeps all of its values, unless it's masked, whichever of the row's
// others are cleared or masked.
pub proof fn no_reference_is_lost(
  history: History,
  size: Size,
  id: Id,
  row: Row,
  number: Size,
  parent: Id,
) {
  spec schema = history.request.schema

  require every cut in history.request.plan.cuts { cut.suits(schema) }
  require history.is_copy_of(id, row, size), history.is_listed(parent, size)
  require number < schema.references.size,
    history.request.refers(schema.references[number], id, parent)
  require every at in schema.references[number].index.columns {
    not plans.has_mask(history.request.plan.masks, schema.references[number].child, at)
  }

  claim rows.refers_to(schema, schema.references[number], row, parent)

  reference = schema.references[number]
  stored = history.request.source[id]

  // Its own cut clears nothing here, and no other cut may clear one of its columns.
  prove every at in reference.index.columns { not history.clears(id, at, size) }
  space = schema.tables[reference.parent].key.space
  rows.same_values_same_key(space, stored, row, reference.index.columns)
}

// Two extractions of one plan from one source clear and mask the same values.
pub proof fn cleared_rows_agree(
  first: History,
  first_size: Size,
  second: History,
  second_size: Size,
  id: Id,
  first_row: Row,
  second_row: Row,
) {
  require identical(first.request, second.request)
  require first.is_right_at(:finished, first_size), second.is_right_at(:finished, second_size)
  require plans.are_distinct(first.request.plan.masks)
  require first.is_copy_of(id, first_row, first_size),
    second.is_copy_of(id, second_row, second_size)

  claim first_row == second_row

  finished_lists_agree(first, first_size, second, second_size)
}

// These are just the row's references that lead out of the copy.
pub spec fn History.are_cleared(self, id: Id, references: [CutReference], size: Size) -> Bool {
  opaque
  (every each in references { @leads_out(each.cut, id, each.parent, size) })
    and every number: Size, parent: Id {
      if @leads_out(number, id, parent, size) {
        any each in references { each.cut == number and each.parent == parent }
      }
    }
}

// The row has been cleared, masked and written to its own table, and what was cleared has been
// recorded.
pub spec fn History.was_cleared(self, id: Id, size: Size) -> Bool {
  (any rows.insert(_, _, table, row) returned _ {
    @request.is_table_of(id, table) and @is_copy_of(id, row, size)
  })
    and any clearings.record(_, _, _, _, child, references) returned _ {
      child == id and @are_cleared(id, references, size)
    }
}

// What has been written is this part of the list, with nothing missing, added or repeated. With
// cuts, nothing is written until `size` is final.
pub spec fn History.wrote(self, first: Size, end: Size, size: Size) -> Bool {
  first <= end <= @list.size and rows.insert.calls.size == end - first and every at in first..end {
    id = @list[at].id
    if @request.plan.cuts.is_empty() { @request.was_written(id) } else { @was_cleared(id, size) }
  }
}
