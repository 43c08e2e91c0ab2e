part of float

// Whether a scale is far enough above the finest amount for the lemmas here.
spec fn is_scale(scale: Int) -> Bool { scale >= -(1 << 64) }

proof fn words_up(scale: Int, count: Int) {
  require is_scale(scale), count >= 0
  claim two_to(64 * (scale + count)) == two_to(64 * scale) * words.place(count)

  if count > 0 {
    words_up(scale, count - 1)
    amount.raise(64 * (scale + count - 1), 64)
  }
}

// Dropping low words loses less than a unit of the lowest one that's kept.
proof fn drop_words(mantissa: [u64], scale: Int, count: Int) {
  require is_scale(scale), 0 <= count <= mantissa.size

  spec lost = worth(mantissa, scale) - worth(mantissa[count..], scale + count)
  claim 0 <= lost < two_to(64 * (scale + count))
  claim if every word in mantissa[..count] { word == 0 } { lost == 0 }

  words.split(mantissa, count)
  words.fits(mantissa[..count])
  words_up(scale, count)
  if every word in mantissa[..count] { word == 0 } { words.zeros(mantissa[..count]) }
}

// What's left of a float's size without the words that are below a scale.
spec fn Float.worth_from(self, scale: Int) -> Int {
  count = (scale - @scale).clamp(0, @mantissa.size)
  worth(@mantissa[count..], @scale + count)
}

proof fn cut_at(x: Float, scale: Int) {
  spec lost = worth(x.mantissa, x.scale) - x.worth_from(scale)
  claim if scale <= x.scale { lost == 0 } else { 0 <= lost < two_to(64 * scale) }

  spec count = (scale - x.scale).clamp(0, x.mantissa.size)
  drop_words(x.mantissa, x.scale, count)
  if scale > x.scale { amount.grows(64 * (x.scale + count), 64 * scale) }
}

// Zero words on either side add nothing.
proof fn padded(whole: [u64], at: Int, middle: [u64], scale: Int) {
  require is_scale(scale),
    at >= 0,
    whole.size == at + middle.size + 1,
    whole[at..at + middle.size] == middle
  require whole[whole.size - 1] == 0, every word in whole[..at] { word == 0 }
  claim worth(whole, scale) == worth(middle, scale + at)

  drop_words(whole, scale, at)
}

proof fn changed_from(before: [u64], after: [u64], at: Int, scale: Int) {
  require is_scale(scale), 0 <= at <= before.size == after.size, before[..at] == after[..at]
  claim worth(after, scale) - worth(before, scale)
    == (words.value(after[at..]) - words.value(before[at..])) * two_to(64 * (scale + at))

  words.split(before, at)
  words.split(after, at)
  words_up(scale, at)
}

proof fn shift_in_two_steps(x: Float, bits: Int, factor: u64) {
  require bits >= -(1 << 63), factor == 1 << bits.floor_mod(64)
  claim words.value([factor]) == factor
  claim factor * two_to(64 * (x.scale + bits.floor_div(64))) * two_to(0)
    == two_to(64 * x.scale) * two_to(bits)

  amount.raise(64 * (x.scale + bits.floor_div(64)), bits.floor_mod(64))
  amount.multiply(64 * x.scale, bits)
}

proof fn top_bits_of_two_words(top: u64, next: u64, zeros: Int, bits: Int) {
  require top != 0, zeros == top.leading_zeros(), 0 <= zeros < 64
  require bits == ((top <<% zeros) | ((next >> 1) >> (63 - zeros))) >> 2
  claim bits == (top * (1 << 64) + next) / (1 << (66 - zeros))
}

proof fn top_two_words(x: Float, top: u64, next: u64) {
  spec size = x.mantissa.size

  require size > 0,
    top == x.mantissa[size - 1],
    next == if size > 1 { x.mantissa[size - 2] } else { 0 }

  spec unit = two_to(64 * (x.scale + size - 2))
  claim (top * (1 << 64) + next) * unit
    <= worth(x.mantissa, x.scale)
    < (top * (1 << 64) + next + 1) * unit

  if size > 1 { drop_words(x.mantissa, x.scale, size - 2) } else { words_up(x.scale - 1, 1) }
}

proof fn leading_bits_bound(size: Int, count: Int, unit: Int, divisor: Int, bits: Int) {
  require unit > 0,
    divisor > 0,
    count >= 0,
    count * unit <= size < (count + 1) * unit,
    bits == count / divisor
  claim bits * (unit * divisor) <= size < (bits + 1) * (unit * divisor)
}
