import ./inclusion { consistency_path_length }
import ./model

test consistency_path_length {
  3, 7                                         => 4
  4, 7                                         => 1
  6, 7                                         => 3
  7, 7                                         => 0
  3, 0xffff_ffff_ffff_ffff                     => 65
  0x8000_0000_0000_0000, 0xffff_ffff_ffff_ffff => 1
  0xffff_ffff_ffff_ffff, 0xffff_ffff_ffff_ffff => 0
  0, 7                                         => none
  0, 0                                         => none
  8, 7                                         => none
}

test "a path's length is the RFC's, between any two sizes" (old_size: u64, new_size: u64) {
  expect consistency_path_length(old_size, new_size)
    == if 0 < old_size <= new_size {
      model.consistency_nodes(old_size, new_size).size
    } else {
      none
    }
}
