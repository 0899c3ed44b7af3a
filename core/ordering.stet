// Proves that `is_before` is a valid order to sort by.

part of z_order

// Of two different positions, just one comes first.
proof fn order_is_total(a: Position, b: Position) {
  claim Int(is_before(a, b)) + Int(is_before(b, a)) == Int(a != b)
}

proof fn order_is_transitive(a: Position, b: Position, c: Position) {
  claim not is_before(a, c) or is_before(a, b) or is_before(b, c)

  lines_nest(a.x, b.x, c.x)
  lines_nest(a.y, b.y, c.y)
  lines_nest(a.z, b.z, c.z)
}

// Of three ticks, the coarsest line parts one from both of the others.
proof fn lines_nest(a: u64, b: u64, c: u64) {
  spec ab = (a ^ b).leading_zeros()
  spec bc = (b ^ c).leading_zeros()
  spec ac = (a ^ c).leading_zeros()
  claim (ab == 64) == (a == b), (bc == 64) == (b == c), (ac == 64) == (a == c) by bits
  claim if ab > ac { bc == ac and (a < c) == (b < c) }
  claim if bc > ab { ac == ab and (a < b) == (a < c) }
  claim if ac > bc { ab == bc and (a < b) == (c < b) }

  nearer_pair_agrees(a, b, c)
  nearer_pair_agrees(b, c, a)
  nearer_pair_agrees(c, a, b)
}

// If `a` shares more high bits with `b` than with `c`, then `b` parts from `c` at the same bit as
// `a` does, and lies on the same side of it.
proof fn nearer_pair_agrees(a: u64, b: u64, c: u64) {
  spec is_nearer = (a ^ b).leading_zeros() > (a ^ c).leading_zeros()
  claim if is_nearer {
    (b ^ c).leading_zeros() == (a ^ c).leading_zeros() and (a < c) == (b < c)
  }

  if is_nearer {
    higher_bit_stays(a ^ b, a ^ c)
    prove ((a ^ b) ^ (a ^ c)) == (b ^ c)

    low_bits = 64 - (a ^ b).leading_zeros()

    // `a` and `b` are equal above these bits, and `c` isn't, so it compares with both alike.
    proof {
      high_bits_decide(a, b, low_bits)
      high_bits_decide(a, c, low_bits)
      high_bits_decide(b, c, low_bits)
    }
  }
}

proof fn higher_bit_stays(x: u64, y: u64) {
  require x.leading_zeros() > y.leading_zeros()

  claim (x ^ y).leading_zeros() == y.leading_zeros() by bits
}

proof fn high_bits_decide(a: u64, b: u64, low_bits: Int) {
  require 0 <= low_bits < 64

  claim ((a ^ b).leading_zeros() >= 64 - low_bits) == ((a >> low_bits) == (b >> low_bits))
  claim if (a >> low_bits) != (b >> low_bits) { (a < b) == ((a >> low_bits) < (b >> low_bits)) }
}
