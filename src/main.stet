// The command line of excerpt. README.md describes each command.
import cli
import io
import scan
import system
import ./problems { Damaged, Refused }
import ./schemas
import ./stores

// Makes a small, consistent copy of a large database.
type Command =
  | create(store: cli.File, schema: cli.File)  // make an empty store
  | schema(store: cli.File)                    // print a store's schema

Command is cli.Cli

// Reads and parses a file, and says where in it any mistake is.
fn parse_file<T: Owned>(file: cli.File, parse: fn(Str) -> T fails scan.ParseError) -> T {
  text = io.read_text(file.path())
  parse(text) catch e {
    fail Refused { message: "{file.text()}:{e.line}:{e.column}: {e.message}" }
  }
}

fn run(command: Command) {
  match command {
    :create(store, schema) => stores.create(store.path(), parse_file(schema, schemas.parse))
    :schema(store) => io.write_stdout(stores.open_to_read(store.path()).schema.source)
  }
}

fn main() -> u8 {
  command = cli.read<Command>("excerpt") catch e { return cli.report(e) }
  run(command) catch failure {
    message = match failure {
      Refused(refused) => refused.message
      Damaged(damaged) => "the store is damaged: {damaged.what}"
      io.Error(e) => e.unquoted()
    }

    return io.report(1, "excerpt: {system.unquoted_line(message)}")
  }

  0
}
