// Adds rows to a store. They're checked together at the end, so they may refer to each other in any
// order, and in circles.
import ./csv_files
import ./cursors { DuplicateKey }
import ./integrity
import ./problems { Refused }
import ./rows
import ./schemas { Table }
import ./stores { Store }

pub data Source { table: Table, path: Path }

fn insert_and_check(edit store: Store, sources: [Source]) -> Int {
  var count = 0
  {
    for source in sources {
      csv_files.read_rows(source.path, source.table, row => {
        rows.insert(edit store.rows, store.folder, source.table, row)
        count += 1
      })
    }

    store.rows.flush(store.folder)
    integrity.check_new_rows(store.schema, store.rows)
  } catch DuplicateKey(repeated) {
    fail Refused { message: "{rows.name_of(store.schema, repeated.key)} would be there twice" }
  }

  count
}

// Adds all the rows or none, and returns how many there were.
pub fn load(take store: Store, sources: [Source]) -> Int {
  claim before Store.commit(_) { integrity.check_new_rows returned _ }
  claim if succeeds { Store.commit returned _ }

  count = insert_and_check(edit store, sources) catch failure {
    // The first failure is the one to report. The next writer tidies up.
    store.roll_back() catch _ {}
    fail failure
  }

  store.commit()
  count
}
