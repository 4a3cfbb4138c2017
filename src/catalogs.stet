// The catalog is the one file of a store that's ever replaced. It names the runs that make up the
// store, so saving it is what commits a change.
import bytes { Bytes }
import crc
import ./progress { Progress }
import ./trees
import ./work_lists

// What a copy is extracted from. `source` describes the source's runs, with hashes that cover
// all of its rows, so it's different after any load. `plan` is in its standard form.
pub data Origin { source: trees.Saved, plan: Text }

pub data Extraction { origin: Origin, progress: Progress = Progress {} }

pub data Catalog {
  schema: Text,
  rows: trees.Saved = trees.Saved {},  // The tables and their indexes.
  work: work_lists.Saved = work_lists.Saved {},
  extraction: Extraction? = none,
  cleared: trees.Saved = trees.Saved {},  // The references that a plan's cuts have cleared.
}

pub Catalog is Bytes

pub fn Catalog.is_unfinished_copy(self) -> Bool {
  @extraction is some(extraction) and extraction.progress.stage is not :finished
}

const magic = "excerpt store\n"

pub fn Catalog.encode(self) -> List<u8> {
  body = bytes.encode(self)
  concat([magic, crc.crc32c(0, body).be_bytes(), body])
}

claim every catalog: Catalog { decode(catalog.encode()) == catalog }

pub fn decode(file: [u8]) -> Catalog? {
  rest = try file.strip_prefix(magic)
  checksum = try rest.be32(0)
  if crc.crc32c(0, rest[4..]) != checksum { return none }
  bytes.try_decode<Catalog>(rest[4..])
}
