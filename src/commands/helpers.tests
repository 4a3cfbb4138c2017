// Ways to run a command, and to look at what it has left on the simulated machine.
import server/scenarios { CommandResult, main_host, read_file_bytes, run_command }
import ../catalogs
import ../values { Value }

// Runs a command that has to succeed, and returns what it prints.
pub fn output_of(command: Str) -> Text {
  outcome = run_command(command)
  expect (outcome.exit_code, outcome.stderr[..]) == (0, "")
  outcome.stdout
}

pub fn refusal(message: Str) -> CommandResult {
  CommandResult { exit_code: 1, stderr: "excerpt: {message}\n" }
}

pub const small_is_unfinished = "small is an unfinished copy: run its extraction again to resume it"

pub const byte_order_mark = "\u{feff}"

// Returns the first cell of each of a table's rows.
pub fn keys_in(store: Str, table: Str) -> Text {
  output_of("dump {store} {table}").lines()[1..].map(line => line.cut(',').0).join(" ")
}

// Finishes an extraction a batch at a time, and returns how many that took.
pub fn batches_left(command: Str) -> Int {
  var count = 1
  while run_command("{command} --stop-after 1").exit_code == 3 { count += 1 }
  expect output_of("{command} --stop-after 1").starts_with("copied")
  count
}

// Returns how many writes, syncs and other changes a command makes to the disk.
pub fn disk_changes(command: Str) -> Int {
  before = main_host().edit_disk(disk => disk.changes_tried)
  _ = output_of(command)
  main_host().edit_disk(disk => disk.changes_tried) - before
}

// Returns the paths of the files in a folder, in order.
pub fn files_in(folder: Str) -> List<Text> {
  main_host()
    .edit_disk(disk => disk.files.keys().filter(path => path.contains("{folder}/")).sorted())
}

pub fn catalog_of(store: Str) -> catalogs.Catalog {
  saved = read_file_bytes("{store}/catalog") else panic("the store has a catalog")
  catalogs.decode(saved) else panic("its catalog is sound")
}

// Returns those of these values that any file in the folder has, as a row or an index would.
pub fn traces_in(folder: Str, wanted: [Value]) -> List<Value> {
  contents = files_in(folder).map(path => main_host().edit_disk(disk => copy disk.files[path]))
  wanted.filter(value => contents.any(bytes => bytes.contains(values.encode([copy value]))))
}
