part of repair

// What flipping the dot at this index adds to the weight of the row's dark dots.
spec fn gain(modulus: Modulus, row: [Dot], at: Int) -> Int {
  if row.get(at) == Dot.dark { -weight_at(modulus, at) } else { weight_at(modulus, at) }
}

proof fn flip_adds_gain(modulus: Modulus, row: [Dot], at: Int) {
  require 0 <= at < row.size
  claim dark_weight(modulus, flipped(row, at)) == dark_weight(modulus, row) + gain(modulus, row, at)
  decreases row.size

  earlier = row[..row.size - 1]
  if at < earlier.size { flip_adds_gain(modulus, earlier, at) }
}

// Until the weights begin again, no two are equal, and here no two add up to the modulus either.
proof fn two_flips_change_checksum(modulus: Modulus, row: [Dot], at: Int, other: Int) {
  require 0 <= at < row.size, 0 <= other < row.size, at != other, modulus > 2 * row.size
  require dark_weight(modulus, row) % modulus == 0
  claim dark_weight(modulus, flipped(flipped(row, at), other)) % modulus != 0

  flip_adds_gain(modulus, row, at)
  flip_adds_gain(modulus, flipped(row, at), other)
}
