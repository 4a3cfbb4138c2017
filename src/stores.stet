// A store is a folder with a catalog and the runs that it names. One writer at a time holds the
// folder's lock. Readers take no lock, and see the store as it was at one commit.
import file_trees
import io
import ./catalogs { Catalog, Extraction, Origin }
import ./problems { Damaged, Refused }
import ./schemas { Schema, Table }
import ./trees { Tree, Tuning }
import ./work_lists { WorkList }
import ./progress { Progress }

pub type Store {
  pub readonly folder: Path,
  pub readonly schema: Schema,
  pub rows: Tree,
  pub work: WorkList,  // This is empty unless the store is a copy.
  pub extraction: Extraction?,
  committed_rows: trees.Saved,
  lock: io.Lock?,
}

// False only for a copy whose extraction has yet to finish.
pub spec fn Store.is_finished(self) -> Bool {
  if @extraction is some(extraction) { extraction.progress.stage is :finished } else { true }
}

fn catalog_path(folder: Path) -> Path { "{folder}/catalog" }

fn damaged_catalog(folder: Path) -> Damaged { Damaged { what: "{catalog_path(folder)}" } }

fn find_catalog(folder: Path) -> Catalog? {
  file = io.read(catalog_path(folder)) catch io.Error { reason: :missing, .. } { return none }
  catalogs.decode(file) else fail damaged_catalog(folder)
}

fn read_catalog(folder: Path) -> Catalog {
  claim if succeeds { not result.is_unfinished_copy() }

  catalog = find_catalog(folder) else fail Refused { message: "{folder} isn't a store" }
  if catalog.is_unfinished_copy() {
    fail Refused {
      message: "{folder} is an unfinished copy: run its extraction again to resume it",
    }
  }

  catalog
}

fn open_at(folder: Path, catalog: Catalog, tuning: Tuning, take lock: io.Lock?) -> Store {
  Store {
    folder,
    schema: schemas.parse(catalog.schema) catch _ { fail damaged_catalog(folder) },
    rows: trees.open(folder, "rows", catalog.rows, tuning),
    work: work_lists.open(folder, catalog.work, tuning),
    extraction: catalog.extraction,
    committed_rows: catalog.rows,
    lock,
  }
}

pub fn open_to_read(folder: Path) -> Store {
  claim if succeeds { result.is_finished() }

  var catalog = read_catalog(folder)
  loop {
    return open_at(folder, catalog, Tuning {}, none) catch io.Error(e) {
      // A writer may have committed, and removed runs that the earlier catalog named.
      latest = read_catalog(folder)
      if latest == catalog { fail e }
      catalog = latest
      continue
    }
  }
}

fn take_lock(folder: Path) -> io.Lock {
  io.lock("{folder}/", wait: 0s) catch io.Error { reason: :busy, .. } {
    fail Refused { message: "{folder} is being written by another command" }
  }
}

// The caller has the folder's lock.
fn save_first_catalog(folder: Path, catalog: Catalog) {
  // A crash during an earlier try may have left part of a catalog, under a temporary name.
  if not io.list_names(folder).all(name => file_trees.is_unfinished(name)) {
    fail Refused { message: "{folder} isn't empty" }
  }

  io.save(catalog_path(folder), catalog.encode())
}

// Makes an empty store, in a folder that's missing or empty.
pub fn create(folder: Path, schema: Schema) {
  io.make_folders(folder)
  _lock = take_lock(folder)
  save_first_catalog(folder, Catalog { schema: schema.source })
}

// Removes the runs that were merged away, or written and never committed.
fn remove_unused_runs(folder: Path, catalog: Catalog) {
  trees.remove_unused_runs(folder, "rows", catalog.rows)
  work_lists.remove_unused_runs(folder, catalog.work)
}

fn open_locked(folder: Path, catalog: Catalog, tuning: Tuning, take lock: io.Lock) -> Store {
  // The last writer may have been killed before its catalog was durable. If we removed runs now, a
  // power cut could bring back a catalog that names them.
  io.sync(folder)
  remove_unused_runs(folder, catalog)
  open_at(folder, catalog, tuning, lock)
}

pub fn open_to_write(folder: Path, tuning: Tuning) -> Store {
  claim if succeeds { result.is_finished() }

  _ = read_catalog(folder)  // This gives the better message if there's no store to lock.
  lock = take_lock(folder)
  open_locked(folder, read_catalog(folder), tuning, lock)
}

spec fn Store.carries_on_from(self, found: Catalog?) -> Bool {
  match found {
    none => @work.size == 0 and @extraction?.progress == Progress {}
    some(catalog) => @work.size == catalog.work.size and @extraction == catalog.extraction
  }
}

// Begins a copy in a folder that's missing or empty, or opens the one that was begun there from the
// same source and plan.
pub fn open_copy(folder: Path, source: Store, plan: Str, tuning: Tuning) -> Store {
  // The copy has the source's schema, and was begun from these same runs with this same plan.
  claim if succeeds {
    result.schema.source == source.schema.source
      and result.extraction is some(begun)
      and begun.origin == Origin { source: source.committed_rows, plan }
  }

  // It's either at its beginning, or just where its catalog says.
  claim if succeeds {
    any find_catalog(read) returned found { read == folder and result.carries_on_from(found) }
  }

  io.make_folders(folder)
  lock = take_lock(folder)
  origin = Origin { source: source.committed_rows, plan }
  catalog = find_catalog(folder) else {
    first = Catalog { schema: source.schema.source, extraction: Extraction { origin } }
    save_first_catalog(folder, first)
    return open_locked(folder, first, tuning, lock)
  }

  earlier = catalog.extraction else fail Refused { message: "{folder} already holds a store" }
  if earlier.origin.source != origin.source or catalog.schema != source.schema.source {
    fail Refused { message: "{folder} was begun from another source, or the source has changed" }
  }

  if earlier.origin.plan != plan {
    fail Refused { message: "{folder} was begun with another plan" }
  }

  open_locked(folder, catalog, tuning, lock)
}

// Makes all that has been inserted durable, at one stroke.
pub fn Store.commit(edit self) {
  require @lock is not none

  // The catalog is saved after the runs that it names, and before any old one is removed.
  claim before io.save(_, _, _) {
    Tree.save returned _ and WorkList.save returned _ and io.sync returned _
  }

  claim before remove_unused_runs(_, _) { io.save returned _ }
  claim if succeeds { io.save returned _ }

  // The catalog records the extraction's progress together with its work list's size.
  claim before io.save(_, _, _) {
    last Catalog.encode(catalog) returned _
      and catalog.extraction == old @extraction
      and catalog.work.size == old @work.size
  }

  claim @work.size == old @work.size

  catalog = Catalog {
    schema: @schema.source,
    rows: @rows.save(),
    work: @work.save(),
    extraction: @extraction,
  }

  io.sync(@folder)
  io.save(catalog_path(@folder), catalog.encode())
  @committed_rows = catalog.rows

  // The commit has happened, so this can't fail it. The next writer removes whatever is left.
  remove_unused_runs(@folder, catalog) catch _ {}
}

// Gives back the space of what has been inserted since the last commit. This mustn't follow a
// commit that failed, since either catalog may then be the one that lasts.
pub fn Store.roll_back(take self) {
  require @lock is not none

  remove_unused_runs(@folder, read_catalog(@folder))
}

pub fn Store.table(self, name: Str) -> read Table {
  from self

  at = @schema.find_table(name) else fail Refused { message: "there's no table named {name}" }
  @schema.tables[at]
}
