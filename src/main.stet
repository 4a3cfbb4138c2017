// The command line of excerpt. README.md describes each command.
import cli
import io
import printf
import scan
import system
import ./clearings
import ./csv_files
import ./cursors { DuplicateKey }
import ./explanations
import ./extraction { Count }
import ./integrity
import ./loading
import ./masking { Dangling }
import ./plans { Plan }
import ./problems { Damaged, Refused }
import ./rows
import ./schemas
import ./searches
import ./stores { Store }
import ./summaries
import ./syntax
import ./trees

// A store's name may come to mean another folder while a command runs, so no file is ever changed
// by its path. Each change goes through a folder that's already open.
claim never uses files except [
  files.read,
  io.Folder.open_or_create,
  io.Folder.open_to_edit,
  io.Folder.lock,
  io.Folder.create_new,
  io.Folder.save,
  io.Folder.remove,
  io.Folder.sync,
  io.File.write_at,
  io.File.sync,
]

// A print can't fail, so each is made inside a call that does fail if any output was lost.
claim before Console.print(_) inside io.with_stdout { true }

// Makes a small, consistent copy of a large database.
type Command =
  | create(store: cli.File, schema: cli.File)  // make an empty store
  | load(store: cli.File, files: CsvFiles, Memory)  // add the rows of TABLE.csv files, all or none
  | dump(store: cli.File, table: Text)  // print a table as CSV
  | check(store: cli.File)  // verify a store, and count its rows
  | preview(store: cli.File, plan: cli.File)  // show how a plan's starting rows would be found
  // copy a plan's rows to a new store, or resume doing so
  | extract(target: cli.File, Extract, Memory)
  | explain(store: cli.File, table: Text, key: KeyValues)  // say why a row is in a copy
  | summary(store: cli.File)  // count a copy's rows by why they're there
  | schema(store: cli.File)  // print a store's schema

type CsvFiles = List<cli.File> where it.size > 0
type KeyValues = List<Text> where it.size > 0
type Kibibytes = Int where 1 <= it <= 1 << 40

data Memory {
  // how many KiB of new entries to hold before they go to disk
  buffer: Kibibytes = trees.default_buffer_kib,
}

data Extract {
  from: cli.File,               // the store to copy from
  plan: cli.File,               // the starting conditions and relationships
  batch: Count = 10_000,        // how many keys to handle at a time
  checkpoint: Count = 250_000,  // save the progress after about this many rows
  stop_after: Count?,           // pause after this many batches
}

Command is cli.Cli

Extract is cli.Cli {
  from as "--from STORE"
  plan as "--plan FILE"
  batch as "--batch KEYS"
  checkpoint as "--checkpoint ROWS"
  stop_after as "--stop-after BATCHES"
}

Memory is cli.Cli { buffer as "--buffer KIB" }

fn Memory.tuning(self) -> trees.Tuning { trees.Tuning { buffer_bytes: @buffer * 1024 } }

// Some editors save a byte-order mark at the front of a file. It's no part of what's written there.
fn without_mark(contents: Str) -> Str {
  var text = contents
  while text.strip_prefix("\u{feff}") is some(rest) { text = rest }
  text
}

fn mistake(file: cli.File, at: scan.Position, message: Str) -> Refused {
  Refused { message: "{file.text()}:{at.line}:{at.column}: {message}" }
}

// Reads and parses a file, and says where in it any mistake is.
fn parse_file<T: Owned>(file: cli.File, parse: fn(Str) -> T fails scan.ParseError) -> T {
  contents = io.read_text(file.path())
  text = without_mark(contents)
  {
    syntax.check_comments(text)
    parse(text)
  } catch e {
    fail mistake(file, scan.Position { line: e.line, column: e.column }, e.message)
  }
}

fn load(take store: Store, files: [cli.File]) {
  sources = files.map(file => {
    file_name = file.text().split('/').last() else panic("a split has at least one part")
    (table_name, _) = file_name.cut('.')
    loading.Source { table: store.table(table_name), path: file.path() }
  })

  count = loading.load(store, sources)
  Console.print("loaded {count.with_noun("row", "rows")}")
}

fn dump(store: Store, table_name: Str) {
  table = store.table(table_name)
  io.with_stdout(add => {
    add(csv_files.header_line(table))
    var cursor = store.rows.cursor()
    cursor.for_each(rows.whole(table.key), (_, stored) => {
      add(csv_files.row_line(rows.decode(table, stored)))
    })
  })
}

fn check(store: Store) {
  store.work.check_reasons()
  clearings.check(store.cleared)
  counts = integrity.check_all(store.schema, store.rows)
  for at, table in store.schema.tables {
    Console.print("{table.name}: {counts[at].with_noun("row", "rows")}")
  }
}

fn read_plan(file: cli.File, store: Store) -> Plan {
  plan = parse_file(file, text => plans.parse(text, store.schema))
  masking.check_source(store.schema, plan.masks, store.rows) catch Dangling(e) {
    fail mistake(file, e.at, e.message)
  }

  plan
}

fn preview(store: Store, plan_file: cli.File) {
  var cursor = store.rows.cursor()
  for start in read_plan(plan_file, store).starts {
    table = store.schema.tables[start.table]
    search = searches.choose(edit cursor, table, start.conditions)
    method = search.text(edit cursor, table, start.conditions)
    Console.print("{start.text(store.schema, :brief)}: {method}")
  }
}

const paused_code: u8 = 3

fn extract(folder: Path, options: Extract, memory: Memory) -> u8 {
  source = stores.open_to_read(options.from.path())
  plan = read_plan(options.plan, source)
  pace = extraction.Pace {
    batch_size: options.batch,
    checkpoint_rows: options.checkpoint,
    stop_after: options.stop_after,
  }

  outcome = extraction.extract(source, plan, folder, memory.tuning(), pace) catch Dangling(e) {
    fail mistake(options.plan, e.at, e.message)
  }

  done = outcome.progress
  amount = outcome.rows.with_noun("row", "rows")
  if done.stage is not :finished {
    Console.print("paused with {amount} found so far: run it again to resume")
    return paused_code
  }

  Console.print("copied {amount}")
  Console.print("batches of keys: {done.lookups} by lookups, {done.scans} by scans")
  if not plan.cuts.is_empty() {
    Console.print("cleared {outcome.cleared.with_noun("reference", "references")}")
  }

  0
}

// A text in a key or a plan may have any characters.
fn print_safely(line: Str) { Console.print(printf.replace_control_chars(line)) }

fn explain(take store: Store, table_name: Str, key: [Text]) {
  id = explanations.parse_id(store.table(table_name), key)
  explanations.explain(edit store, id, print_safely)
}

// Returns the exit code.
fn run() -> u8 {
  command = cli.read<Command>("excerpt", prints_help: false) catch e { return cli.report(e) }
  match command {
    :create(store, schema) => stores.create(store.path(), parse_file(schema, schemas.parse))
    :load(store, files, memory) => load(stores.open_to_write(store.path(), memory.tuning()), files)
    :dump(store, table) => dump(stores.open_to_read(store.path()), table)
    :check(store) => check(stores.open_to_read(store.path()))
    :preview(store, plan) => preview(stores.open_to_read(store.path()), plan)
    :extract(target, options, memory) => return extract(target.path(), options, memory)
    :explain(store, table, key) => explain(stores.open_to_read(store.path()), table, key)
    :summary(store) => summaries.summarize(stores.open_to_read(store.path()), print_safely)
    :schema(store) => io.write_stdout(stores.open_to_read(store.path()).schema.source)
  }

  0
}

fn main() -> u8 {
  var exit_code: u8 = 0
  io.with_stdout(_ => exit_code = run()) catch failure {
    message = match failure {
      Refused(refused) => refused.message
      Damaged(damaged) => "the store is damaged: {damaged.what}"
      DuplicateKey(_) => "the store is damaged: two entries have the same key"
      io.Error(e) => e.unquoted()
    }

    return io.report(1, "excerpt: {system.unquoted_line(message)}")
  }

  exit_code
}
