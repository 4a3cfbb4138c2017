// A store is a folder with a catalog and the runs that it names. One writer at a time holds the
// folder's lock. Readers take no lock, and see the store as it was at one commit.
//
// A command opens the folder once and keeps to it, even if another store takes its name meanwhile.
import file_trees
import io
import ./catalogs { Catalog, Extraction, Origin }
import ./older_releases
import ./plans { Plan }
import ./problems { Damaged, Refused }
import ./schemas { Schema, Table }
import ./trees { Tree, Tuning }
import ./work_lists { WorkList }
import ./progress { Progress }

pub type Store {
  pub readonly folder: io.Folder,
  pub readonly schema: Schema,
  pub rows: Tree,
  pub work: WorkList,  // This is empty unless the store is a copy.
  pub cleared: Tree,   // This is empty unless its plan has cuts too.
  pub extraction: Extraction?,
  committed_rows: trees.Saved,
  lock: io.Lock?,
}

// False only for a copy whose extraction has yet to finish.
pub spec fn Store.is_finished(self) -> Bool {
  if @extraction is some(extraction) { extraction.progress.stage is :finished } else { true }
}

const catalog_name = "catalog"

fn no_store(name: Str) -> Refused { Refused { message: "{name} isn't a store" } }

fn damaged_catalog(folder: io.Folder) -> Damaged { Damaged { what: folder.name_of(catalog_name) } }

fn find_catalog(folder: io.Folder) -> Catalog? {
  file = folder.read(catalog_name) catch io.Error { reason: :missing, .. } { return none }
  catalogs.decode(file) else fail damaged_catalog(folder)
}

fn read_catalog(folder: io.Folder) -> Catalog {
  claim if succeeds { not result.is_unfinished_copy() }

  catalog = find_catalog(folder) else fail no_store(folder.name)
  if catalog.is_unfinished_copy() {
    fail Refused {
      message: "{folder.name} is an unfinished copy: run its extraction again to resume it",
    }
  }

  catalog
}

data Trees { rows: Tree, work: WorkList, cleared: Tree }

fn open_trees(folder: io.Folder, catalog: Catalog, tuning: Tuning) -> Trees {
  Trees {
    rows: trees.open(folder, "rows", catalog.rows, tuning, :by_number),
    work: work_lists.open(folder, catalog.work, tuning),
    cleared: trees.open(folder, "cleared", catalog.cleared, tuning, :undivided),
  }
}

fn assemble(
  take folder: io.Folder,
  catalog: Catalog,
  take opened: Trees,
  take lock: io.Lock?,
) -> Store {
  schema = schemas.parse(catalog.schema) catch _ { fail damaged_catalog(folder) }
  Trees { rows, work, cleared } = take opened
  Store {
    folder,
    schema,
    rows,
    work,
    cleared,
    extraction: catalog.extraction,
    committed_rows: catalog.rows,
    lock,
  }
}

pub fn open_to_read(path: Path) -> Store {
  claim if succeeds { result.is_finished() }

  folder = io.Folder.open_to_read(path) catch io.Error { reason: :missing, .. } {
    fail no_store("{path}")
  }

  var catalog = read_catalog(folder)
  loop {
    opened = open_trees(folder, catalog, Tuning {}) catch io.Error(e) {
      // A writer may have committed, and removed runs that the earlier catalog named.
      latest = read_catalog(folder)
      if latest == catalog { fail e }
      catalog = latest
      continue
    }

    return assemble(folder, catalog, opened, none)
  }
}

fn take_lock(folder: io.Folder) -> io.Lock {
  folder.lock(wait: 0s) catch io.Error { reason: :busy, .. } {
    fail Refused { message: "{folder.name} is being written by another command" }
  }
}

// The caller has the folder's lock.
fn save_first_catalog(folder: io.Folder, catalog: Catalog) {
  // A crash during an earlier try may have left part of a catalog, under a temporary name.
  if not folder.list_names().all(name => file_trees.is_unfinished(name)) {
    fail Refused { message: "{folder.name} isn't empty" }
  }

  folder.save(catalog_name, catalog.encode())
}

// Makes an empty store, in a folder that's missing or empty.
pub fn create(path: Path, schema: Schema) {
  folder = io.Folder.open_or_create(path)
  _lock = take_lock(folder)
  save_first_catalog(folder, Catalog { schema: schema.source })
}

// Removes the runs that were merged away, or written and never committed.
fn remove_unused_runs(folder: io.Folder, catalog: Catalog) {
  trees.remove_unused_runs(folder, "rows", catalog.rows)
  work_lists.remove_unused_runs(folder, catalog.work)
  trees.remove_unused_runs(folder, "cleared", catalog.cleared)
}

fn open_locked(
  take folder: io.Folder,
  catalog: Catalog,
  tuning: Tuning,
  take lock: io.Lock,
) -> Store {
  // The last writer may have been killed before its catalog was durable. If we removed runs now, a
  // power cut could bring back a catalog that names them.
  folder.sync()
  remove_unused_runs(folder, catalog)
  opened = open_trees(folder, catalog, tuning)
  assemble(folder, catalog, opened, lock)
}

pub fn open_to_write(path: Path, tuning: Tuning) -> Store {
  claim if succeeds { result.is_finished() }

  folder = io.Folder.open_to_edit(path) catch io.Error { reason: :missing, .. } {
    fail no_store("{path}")
  }

  _ = read_catalog(folder)  // This gives the better message if there's no store to lock.
  lock = take_lock(folder)
  catalog = read_catalog(folder)
  open_locked(folder, catalog, tuning, lock)
}

spec fn Store.carries_on_from(self, found: Catalog?) -> Bool {
  match found {
    none => @work.size == 0 and @extraction?.progress == Progress {}
    some(catalog) => @work.size == catalog.work.size
      and (@extraction, catalog.extraction) is (some(resumed), some(earlier))
      and resumed.progress == earlier.progress
      and resumed.origin.plan == earlier.origin.plan
      and (resumed.origin.source == earlier.origin.source
        or older_releases.lacks_only_seals(earlier.origin.source, resumed.origin.source))
  }
}

fn changed_source(folder: io.Folder) -> Refused {
  Refused { message: "{folder.name} was begun from another source, or the source has changed" }
}

// Refuses a catalog unless it's that of a copy from just this source and plan.
fn check_origin(folder: io.Folder, catalog: Catalog, source: Store, plan: Str) {
  claim succeeds
    == (catalog.schema == source.schema.source
      and catalog.extraction is some(begun)
      and begun.origin == Origin { source: source.committed_rows, plan })

  earlier = catalog.extraction else fail Refused { message: "{folder.name} already holds a store" }
  if earlier.origin.source != source.committed_rows or catalog.schema != source.schema.source {
    fail changed_source(folder)
  }

  if earlier.origin.plan != plan {
    fail Refused { message: "{folder.name} was begun with another plan" }
  }
}

// Begins a copy in a folder that's missing or empty, or opens the one that was begun there from the
// same source and plan.
pub fn open_copy(path: Path, source: Store, plan: Str, tuning: Tuning) -> Store {
  // The copy has the source's schema, and goes on from these same runs with this same plan.
  claim if succeeds {
    result.schema.source == source.schema.source
      and result.extraction is some(begun)
      and begun.origin == Origin { source: source.committed_rows, plan }
  }

  // It's either at its beginning, or just where its catalog says.
  claim if succeeds {
    any find_catalog(read) returned found {
      identical(read, result.folder) and result.carries_on_from(found)
    }
  }

  folder = io.Folder.open_or_create(path)
  lock = take_lock(folder)
  catalog = find_catalog(folder) else {
    origin = Origin { source: source.committed_rows, plan }
    first = Catalog { schema: source.schema.source, extraction: Extraction { origin } }
    save_first_catalog(folder, first)
    return open_locked(folder, first, tuning, lock)
  }

  if older_releases.with_seals(catalog, source.committed_rows) is some(sealed) {
    return resume_from_rebuilt_source(folder, sealed, source, plan, tuning, lock)
  }

  check_origin(folder, catalog, source, plan)
  open_locked(folder, catalog, tuning, lock)
}

// This is only for a copy whose source an older release built, and this one has rebuilt. Its
// catalog has only now been given the seals, so they prove nothing, and its rows are compared too.
fn resume_from_rebuilt_source(
  take folder: io.Folder,
  sealed: Catalog,
  source: Store,
  plan: Str,
  tuning: Tuning,
  take lock: io.Lock,
) -> Store {
  check_origin(folder, sealed, source, plan)
  store = open_locked(folder, sealed, tuning, lock)
  is_unchanged =
    older_releases.rows_agree(store.schema, store.plan(), store.work, store.rows, source.rows)
  if not is_unchanged { fail changed_source(store.folder) }
  store
}

// Makes all that has been inserted durable, at one stroke.
pub fn Store.commit(edit self) {
  require @lock is not none

  // The catalog is saved after the runs that it names, and before any old one is removed.
  claim before io.Folder.save(_, _, _, _, _) {
    last Catalog.encode(catalog) returned _
      and Tree.save returned catalog.rows
      and WorkList.save returned catalog.work
      and Tree.save returned catalog.cleared
  }

  // All four trees are saved, and then the folder is synced, which makes their runs' names
  // durable.
  claim before io.Folder.save(_, _, _, _, _) {
    Tree.save.calls.size == 4 and after Tree.save(_, _) returned _ { io.Folder.sync returned _ }
  }

  claim before remove_unused_runs(_, _) { io.Folder.save returned _ }
  claim if succeeds { io.Folder.save returned _ }

  // The catalog records the extraction's progress together with its work list's size.
  claim before io.Folder.save(_, _, _, _, _) {
    last Catalog.encode(catalog) returned _
      and catalog.extraction == old @extraction
      and catalog.work.size == old @work.size
  }

  claim @work.size == old @work.size

  catalog = Catalog {
    schema: @schema.source,
    rows: @rows.save(@folder),
    work: @work.save(@folder),
    extraction: @extraction,
    cleared: @cleared.save(@folder),
  }

  @folder.sync()
  @folder.save(catalog_name, catalog.encode())
  @committed_rows = catalog.rows

  // The commit has happened, so this can't fail it. The next writer removes whatever is left.
  remove_unused_runs(@folder, catalog) catch _ {}
}

// Gives back the space of what has been inserted since the last commit. This mustn't follow a
// commit that failed, since either catalog may then be the one that lasts.
pub fn Store.roll_back(take self) {
  require @lock is not none

  remove_unused_runs(@folder, read_catalog(@folder))
}

pub fn Store.table(self, name: Str) -> read Table {
  from self

  at = @schema.find_table(name) else fail Refused { message: "there's no table named {name}" }
  @schema.tables[at]
}

// Returns the plan that this copy was made with.
pub fn Store.plan(self) -> Plan {
  extraction = @extraction else fail Refused { message: "{@folder.name} isn't a copy" }
  plans.parse(extraction.origin.plan, @schema) catch _ {
    fail Damaged { what: "the copy's plan can't be read" }
  }
}
