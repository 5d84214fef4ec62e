part of repair

// What flipping the dot at this index adds to the weight of the row's dark dots.
spec fn gain(modulus: Modulus, row: [Dot], at: Int) -> Int {
  if row.get(at) == Dot.dark { -weight_at(modulus, at) } else { weight_at(modulus, at) }
}

proof fn flip_adds_gain(modulus: Modulus, row: [Dot], at: Int) {
  require 0 <= at < row.size
  claim dark_weight(modulus, flipped(row, at)) == dark_weight(modulus, row) + gain(modulus, row, at)
  decreases row.size

  earlier = row[..row.size - 1]
  prove flipped(row, at)[..row.size - 1] == flipped(earlier, at)
  if at < earlier.size { flip_adds_gain(modulus, earlier, at) }
}

proof fn multiples_are_apart(modulus: Int, one: Int, other: Int) {
  require modulus > 0, one >= 0, other >= 0, one % modulus == 0, other % modulus == 0
  claim one == other or (one - other).abs() >= modulus
}

// Until the weights begin again, no two are equal, and here no two add up to the modulus either.
proof fn two_flips_change_checksum(modulus: Modulus, row: [Dot], at: Int, other: Int) {
  require 0 <= at < row.size, 0 <= other < row.size, at != other, modulus > 2 * row.size
  require dark_weight(modulus, row) % modulus == 0
  claim dark_weight(modulus, flipped(flipped(row, at), other)) % modulus != 0

  twice = flipped(flipped(row, at), other)
  flip_adds_gain(modulus, row, at)
  flip_adds_gain(modulus, flipped(row, at), other)
  prove weight_at(modulus, at) == at + 1 and weight_at(modulus, other) == other + 1
  if dark_weight(modulus, twice) % modulus == 0 {
    multiples_are_apart(modulus, dark_weight(modulus, row), dark_weight(modulus, twice))
  }
}
