import codec

// These are from the test data of Certificate Transparency.
test "leaves and interior nodes are hashed as in RFC 6962" {
  expect codec.hex(hash_leaf([]))
    == "6e340b9cffb37a989ca544e6bb780a2c78901d3fb33738768511a30617afa01d"
  expect codec.hex(hash_children(hash_leaf([]), hash_leaf([0])))
    == "fac54203e7cc696cf0dfcb42c92a1d9dbaf70ad9e621f4bd8d98662f00e3c125"
}

test path_length {
  0, 0                                         => none
  0, 1                                         => 0
  1, 1                                         => none
  0, 7                                         => 3
  4, 7                                         => 3
  6, 7                                         => 2
  7, 7                                         => none
  8, 9                                         => 1
  0, 0xffff_ffff_ffff_ffff                     => 64
  0x8000_0000_0000_0000, 0x8000_0000_0000_0001 => 1
  0xffff_ffff_ffff_fffe, 0xffff_ffff_ffff_ffff => 63
  0xffff_ffff_ffff_ffff, 0xffff_ffff_ffff_ffff => none
}
