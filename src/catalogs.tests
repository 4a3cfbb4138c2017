test "a catalog reads back, unless a bit of it changes" (catalog: Catalog, bit: u16) {
  var file = catalog.encode()
  expect decode(file) == catalog
  file[Int(bit / 8) % file.size] ^= u8(1) << (bit % 8)
  expect decode(file) is none
}
