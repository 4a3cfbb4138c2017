// The catalog is the one file of a store that's ever replaced. It names the runs that make up the
// store, so saving it is what commits a change.
import bytes { Bytes }
import crc
import ./trees
import ./work_lists

pub data Catalog {
  schema: Text,
  rows: trees.Saved = trees.Saved {},  // The tables and their indexes.
  work: work_lists.Saved = work_lists.Saved {},
}

pub Catalog is Bytes

const magic = "excerpt store\n"

pub fn Catalog.encode(self) -> List<u8> {
  body = bytes.encode(self)
  concat([magic, crc.crc32c(0, body).be_bytes(), body])
}

pub fn decode(file: [u8]) -> Catalog? {
  rest = try file.strip_prefix(magic)
  checksum = try rest.be32(0)
  if crc.crc32c(0, rest[4..]) != checksum { return none }
  bytes.try_decode<Catalog>(rest[4..])
}
