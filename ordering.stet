// Sorts by two numbers, which is several times as fast when they can be packed into one.

import sorted/numbers

// Whether the key at one place belongs before the key at another, in a stable sort.
pub spec fn goes_first(keys: [(u64, u64)], a: Int, b: Int) -> Bool {
  0 <= a < keys.size
    and 0 <= b < keys.size
    and (keys[a].0 < keys[b].0
      or (keys[a].0 == keys[b].0 and (keys[a].1 < keys[b].1 or (keys[a].1 == keys[b].1 and a < b))))
}

// Returns the places of the keys, from the least key to the greatest. Equal keys keep their order.
pub fn places_in_order(keys: [(u64, u64)]) -> List<Size> {
  claim result.size == keys.size and every place in result { place < keys.size }
  claim every place in 0..keys.size { result.has(place) }
  claim every j in 0..result.size {
    every i in 0..j { goes_first(keys, result[i], result[j]) }
  }

  var majors = u64(0), minors = u64(0)
  for done, (major, minor) in keys {
    invariant every at in 0..done { keys[at].0 <= majors and keys[at].1 <= minors }

    (majors, minors) = (majors | major, minors | minor)
  }

  place_bits = keys.size.bit_width()
  minor_bits = minors.bit_width()
  if majors.bit_width() + minor_bits + place_bits >= 64 {
    return keys.sorted_indexes((a, b) => a < b).map(place => Size(place))
  }

  packed_places(keys, minor_bits, place_bits)
}

inline fn packed_places(keys: [(u64, u64)], minor_bits: Int, place_bits: Int) -> List<Size> {
  proved require 0 <= minor_bits and 0 <= place_bits and minor_bits + place_bits < 64
  proved require every at in 0..keys.size { fits(keys[at], at, minor_bits, place_bits) }
  claim result.size == keys.size and every place in result { place < keys.size }
  claim every place in 0..keys.size { result.has(place) }
  claim every j in 0..result.size {
    every i in 0..j { goes_first(keys, result[i], result[j]) }
  }

  var packed = List.filled_by(keys.size, at => pack(keys[at], at, minor_bits, place_bits))
  spec unsorted = packed
  prove every at in 0..keys.size { low_bits(unsorted[at], place_bits) == at }
  numbers.sort_u64s(edit packed)
  proof { permutation_has_same_items(packed, unsorted) }

  prove every j in 0..packed.size {
    every i in 0..j { packed[i] < packed[j] }
  }

  prove every b in 0..keys.size {
    every a in 0..keys.size {
      if unsorted[a] < unsorted[b] { goes_first(keys, a, b) }
    }
  } by {
    packing_keeps_order(keys[a], a, keys[b], b, minor_bits, place_bits)
  }

  packed.map(key => Size(low_bits(key, place_bits)))
}

spec fn fits(key: (u64, u64), place: Int, minor_bits: Int, place_bits: Int) -> Bool {
  opaque
  0 <= minor_bits
    and 0 <= place_bits
    and minor_bits + place_bits < 64
    and key.0 < 1 << (63 - minor_bits - place_bits)
    and key.1 < 1 << minor_bits
    and 0 <= place < 1 << place_bits
}

inline fn pack(key: (u64, u64), place: Size, minor_bits: Int, place_bits: Int) -> u64 {
  proved require fits(key, place, minor_bits, place_bits)
  claim low_bits(result, place_bits) == place

  append(
    append(key.0, key.1, minor_bits, proof_only(63 - place_bits)),
    u64(place),
    place_bits,
    proof_only(63),
  )
}

// Puts `low` in this many bits, below `high`. The result takes at most `width` bits.
inline fn append(high: u64, low: u64, bits: Int, width: ProofOnly<Int>) -> u64 {
  proved require 0 <= bits <= width < 64 and high < 1 << (width - bits) and low < 1 << bits
  claim result < 1 << width and result >> bits == high and low_bits(result, bits) == low by bits

  (high << bits) | low
}

inline fn low_bits(number: u64, bits: Int) -> u64 {
  proved require 0 <= bits < 64

  number & ((u64(1) << bits) - 1)
}

proof fn packing_keeps_order(
  a: (u64, u64),
  a_place: Size,
  b: (u64, u64),
  b_place: Size,
  minor_bits: Int,
  place_bits: Int,
) {
  require fits(a, a_place, minor_bits, place_bits) and fits(b, b_place, minor_bits, place_bits)
  claim if pack(a, a_place, minor_bits, place_bits) < pack(b, b_place, minor_bits, place_bits) {
    a.0 < b.0 or (a.0 == b.0 and (a.1 < b.1 or (a.1 == b.1 and a_place < b_place)))
  }
}
