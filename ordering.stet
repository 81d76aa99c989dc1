// Sorts by two numbers, which is several times as fast when they can be packed into one.

import sorted/numbers

// Returns the places of the keys, from the least key to the greatest. Equal keys keep their order.
pub fn places_in_order(keys: [(u64, u64)]) -> List<Size> {
  var majors = u64(0), minors = u64(0)
  for (major, minor) in keys { (majors, minors) = (majors | major, minors | minor) }
  place_bits = keys.size.bit_width()
  minor_bits = minors.bit_width()
  if majors.bit_width() + minor_bits + place_bits >= 64 {
    return List<Size>.filled_by(keys.size, at => at).sorted_by(at => keys[at])
  }

  var packed = List.filled_by(
    keys.size,
    at => (((keys[at].0 << minor_bits) | keys[at].1) << place_bits) | u64(at),
  )
  numbers.sort_u64s(edit packed)
  packed.map(key => Size(key & ((u64(1) << place_bits) - 1)))
}
