// What holds partway through a step, and why each kind of step takes a list that's right at one
// stage to one that's right at the next.
part of histories

pub spec fn History.are_listed(self, ids: [Id], size: Size) -> Bool {
  size <= @list.size and every id in ids { @is_listed(id, size) }
}

pub spec fn History.are_chosen(self, ids: [Id], size: Size) -> Bool {
  size <= @list.size and every id in ids { @is_chosen(id, size) }
}

// These are chosen rows, of the table whose children the rule brings in.
pub spec fn History.suit_rule(self, number: Size, ids: [Id], size: Size) -> Bool {
  rule = @request.plan.children.get(number) else return false
  reference = @request.schema.references.get(rule.reference) else return false
  @are_chosen(ids, size) and every id in ids { rows.is_in(id, reference.parent) }
}

// The list went from one size to the other by gaining rows that it lacked, with true reasons.
// They're all required parents, or else none is.
pub spec fn History.grew(self, before: Size, after: Size, is_required: Bool) -> Bool {
  opaque

  claim if result { before <= after <= @list.size }
  claim if before == after and after <= @list.size { result }

  before <= after and @are_required(before, after, is_required) and every at in before..after {
    work_lists.place(@list, @list[at].id) == at and @is_true(@list[at], at)
  }
}

// It has grown so far, and `found` has more of the same kind that are about to be added.
pub spec fn History.is_adding(
  self,
  before: Size,
  size: Size,
  found: [Found],
  is_required: Bool,
) -> Bool {
  @grew(before, size, is_required) and every each in found {
    @is_true(each, before) and (each.reason is :parent(_, _)) == is_required
  }
}

// The row is listed, or is about to be.
pub spec fn History.is_found(self, id: Id, size: Size, found: [Found]) -> Bool {
  @is_listed(id, size) or any each in found { each.id == id }
}

pub spec fn History.finds_first(self, ids: [Id], count: Size, size: Size, found: [Found]) -> Bool {
  count <= ids.size and every at in 0..count { @is_found(ids[at], size, found) }
}

// Each child that this rule chooses for these parents is found.
pub spec fn History.finds_children(
  self,
  number: Size,
  parents: [Id],
  size: Size,
  found: [Found],
) -> Bool {
  every parent in parents {
    every child: Id {
      if @request.chooses(number, parent, child) { @is_found(child, size, found) }
    }
  }
}

// Each child that the plan's first `count` rules choose for these parents is listed.
pub spec fn History.lists_children(self, count: Size, parents: [Id], size: Size) -> Bool {
  every parent in parents {
    every number: Size, child: Id {
      if number < count and @request.chooses(number, parent, child) { @is_listed(child, size) }
    }
  }
}

// These rows are in the source, and each row that they require is listed.
pub spec fn History.lists_parents(self, children: [Id], size: Size) -> Bool {
  every child in children {
    @request.source.has(child) and every number: Size, parent: Id {
      if @request.requires(number, child, parent) { @is_listed(parent, size) }
    }
  }
}

pub proof fn growth_adds_up(
  history: History,
  first: Size,
  middle: Size,
  last: Size,
  is_required: Bool,
) {
  about history.grew(first, middle, is_required), history.grew(middle, last, is_required)
  claim if history.grew(first, middle, is_required) and history.grew(middle, last, is_required) {
    history.grew(first, last, is_required)
  }
}

pub proof fn true_rows_were_added(
  history: History,
  before: Size,
  size: Size,
  after: Size,
  found: [Found],
  is_required: Bool,
) {
  about history.grew(before, size, is_required), work_lists.adds(history.list, size, after, found)
  claim if history.is_adding(before, size, found, is_required)
      and work_lists.adds(history.list, size, after, found) {
    history.grew(before, after, is_required)
  }
}

pub proof fn search_goes_on(
  history: History,
  number: Size,
  begun: Search?,
  rest: Search,
  before: Size,
  after: Size,
) {
  require history.is_right_at(:starting(number, begun), before), history.grew(before, after, false)
  require number < history.request.plan.starts.size
  require every id: Id {
    start = history.request.plan.starts[number]
    if history.request.matches(start, id) and history.request.is_ahead(start, begun, id) {
      history.is_listed(id, after) or history.request.is_ahead(start, rest, id)
    }
  }

  claim history.is_right_at(:starting(number, rest), after)
}

pub proof fn search_ends(history: History, number: Size, rest: Search, size: Size) {
  about history.is_right_at(:starting(number, rest), size)
  claim if history.is_right_at(:starting(number, rest), size) and rest.is_finished() {
    if number + 1 < history.request.plan.starts.size {
      history.is_right_at(:starting(number + 1, none), size)
    } else {
      history.is_right_at(:adding_children(0), size)
    }
  }
}

// The batch is the part of the list that begins at `next`.
pub spec fn History.has_batch(self, next: Size, batch: [Id], size: Size) -> Bool {
  next + batch.size <= size <= @list.size
    and every offset, id in batch { @list[next + offset].id == id }
}

pub proof fn children_were_added(
  history: History,
  next: Size,
  batch: [Id],
  before: Size,
  after: Size,
) {
  require history.is_right_at(:adding_children(next), before),
    history.has_batch(next, batch, before)
  claim history.are_chosen(batch, before)
  claim if history.grew(before, after, false)
      and history.lists_children(history.request.plan.children.size, batch, after) {
    history.is_right_at(:adding_children(next + batch.size), after)
      and (next + batch.size < after or history.is_right_at(:adding_parents(0), after))
  }
}

pub proof fn parents_are_listed(
  history: History,
  batch: [Id],
  handled: [Id],
  found: [Found],
  before: Size,
  after: Size,
) {
  require history.are_listed(batch, before), work_lists.adds(history.list, before, after, found)
  require (every id in handled { batch.has(id) }), every id in batch { handled.has(id) }
  require history.request.are_required_by(handled, history.request.schema.references.size, found)
  claim history.grew(before, after, true) and history.lists_parents(batch, after)
}

pub proof fn parents_were_added(
  history: History,
  next: Size,
  batch: [Id],
  before: Size,
  after: Size,
) {
  require history.is_right_at(:adding_parents(next), before), history.has_batch(next, batch, before)
  claim history.are_listed(batch, before)
  claim if history.grew(before, after, true) and history.lists_parents(batch, after) {
    history.is_right_at(:adding_parents(next + batch.size), after)
      and (next + batch.size < after or history.is_right_at(:finished, after))
  }
}

// A row with a true reason is in any finished list, since the earlier row that it names is.
proof fn has_no_extra_rows(history: History, count: Size, other: History, size: Size) {
  require identical(history.request, other.request)
  require history.is_explained(count), other.is_right_at(:finished, size)
  decreases count

  claim every id: Id {
    (not history.is_listed(id, count) or other.is_listed(id, size))
      and (not history.is_chosen(id, count) or other.is_chosen(id, size))
  }

  if count > 0 { has_no_extra_rows(history, count - 1, other, size) }
}

// Of the rows that these children refer to by cuts, `missing` has just those that aren't listed.
pub spec fn History.are_missing(self, children: [Id], missing: Set<Id>, size: Size) -> Bool {
  every child in children {
    every number: Size, parent: Id {
      if @request.refers_by_cut(number, child, parent) {
        missing.has(parent) == not @is_listed(parent, size)
      }
    }
  }
}

pub proof fn row_was_cleared(
  history: History,
  id: Id,
  position: Size,
  stored: Row,
  row: Row,
  masked: Row,
  cleared: [CutReference],
  size: Size,
) {
  require history.request.source.get(id) == stored, history.are_cleared(id, cleared, size)
  require row.size == stored.size and every at in 0..row.size {
    row[at]
      == if clearings.clear_column(cleared, history.request.plan.cuts, at) {
        Value.null
      } else {
        stored[at]
      }
  }

  require rows.is_in(id, position),
    masking.is_masked_form(masked, row, history.request.plan.masks, position)

  claim history.is_copy_of(id, masked, size)
}
