// The tests in commands/ run the real main on a simulated machine. There's a file for each subject:
//
//   loading           create, schema, load and dump
//   extracting        which rows a plan brings in, and preview
//   lists             starts that use `in`
//   cuts              references that are cleared
//   masks             values that are replaced
//   traces            what a masked copy's files mustn't keep
//   explaining        explain and summary
//   resuming          a source or a plan that has changed
//   checkpoints       kills, power cuts and failing disks
//   overlaps          two commands at once, and stores that are moved
//   damage            check, and damaged files
//   byte_order_marks  a mark at the front of a file
//   line_ends         CR and LF in schemas and plans
//   older_releases    the stores and copies in test/older/
//
// They share the databases in commands/fixtures.tests, and the helpers in commands/helpers.tests.
import server/scenarios

// Runs a scene on a machine that has the program and these files.
pub fn with_files(files: [(Str, [u8])], scene: fn()) {
  scenarios.run(main, autostart: false, files: files, scene)
}
