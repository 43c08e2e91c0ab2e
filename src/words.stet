// Arithmetic on whole numbers that are stored as 64-bit words, lowest first. These are the inner
// loops of the whole program. A number may have zero words at its top.
import u128 { U128 }

// Adds `addend` to `total`, which must have room for the sum.
pub fn add_into(edit total: [u64], addend: [u64]) {
  require addend.size <= total.size

  var carry = u64(0)
  for i, word in addend {
    sum = widen(total[i]).wrapping_add(widen(word)).wrapping_add(widen(carry))
    total[i] = sum.low
    carry = sum.high
  }

  var at = addend.size
  while carry != 0 {
    total[at] = total[at] +% 1
    carry = u64(total[at] == 0)
    at += 1
  }
}

// Subtracts `amount` from `total`, which must be at least as large.
pub fn subtract_from(edit total: [u64], amount: [u64]) {
  require amount.size <= total.size

  var borrow = u64(0)
  for i, word in amount {
    difference = widen(total[i]).wrapping_sub(widen(word)).wrapping_sub(widen(borrow))
    total[i] = difference.low
    borrow = difference.high & 1
  }

  var at = amount.size
  while borrow != 0 {
    borrow = u64(total[at] == 0)
    total[at] = total[at] -% 1
    at += 1
  }
}

// Returns the product without its lowest `skip` words, whose partial products are never formed.
// Their carries are lost too, so if `skip` isn't 0 the result may be too small, by less than
// min(a.size, b.size) units of its second word.
pub fn multiply(a: [u64], b: [u64], skip: Size = 0) -> List<u64> {
  require skip <= a.size + b.size

  (short, long) = if a.size <= b.size { (a, b) } else { (b, a) }
  var product = List.filled(a.size + b.size - skip, u64(0))
  for i in max(skip - long.size, 0)..short.size {
    first = max(skip - i, 0)
    end = i + long.size - skip
    product[end] = add_multiple(edit product[i + first - skip..end], long[first..], short[i])
  }

  product
}

// Returns the quotient, and whether the division was exact. This is Knuth's Algorithm D.
pub fn divide(dividend: [u64], divisor: [u64]) -> (List<u64>, Bool) {
  require 0 < divisor.size <= dividend.size, divisor[divisor.size - 1] != 0

  size = divisor.size
  if size == 1 {
    (quotient, remainder) = divide_by_word(dividend, divisor[0])
    return (quotient, remainder == 0)
  }

  // With the divisor's top bit set, a guess at a word of the quotient is at most 2 too large.
  scale = [u64(1) << divisor[size - 1].leading_zeros()]
  scaled = multiply(divisor, scale)
  bottom = scaled[..size]
  var rest = multiply(dividend, scale)
  var quotient = List.filled(dividend.size - size + 1, u64(0))
  for at in reverse 0..quotient.size {
    top = rest[at + size]
    var guess = if top < bottom[size - 1] {
      top.div_wide(rest[at + size - 1], bottom[size - 1]).0
    } else {
      u64.max_value()
    }

    // The top word wraps below zero if the guess was too large.
    var left = top -% subtract_multiple(edit rest[at..at + size], bottom, guess)
    while left != 0 {
      guess -= 1
      left = left +% add_multiple(edit rest[at..at + size], bottom, 1)
    }

    quotient[at] = guess
  }

  (quotient, rest[..size].all(word => word == 0))
}

// Returns the quotient and the remainder.
pub fn divide_by_word(dividend: [u64], divisor: u64) -> (List<u64>, u64) {
  require divisor > 0

  var quotient = copy dividend, remainder = u64(0)
  for i in reverse 0..quotient.size {
    (word, left) = remainder.div_wide(quotient[i], divisor)
    quotient[i] = word
    remainder = left
  }

  (quotient, remainder)
}

// Adds `row * factor` to `total`, and returns the word that's carried out.
fn add_multiple(edit total: [u64], row: [u64], factor: u64) -> u64 {
  require total.size == row.size

  var carry = u64(0)
  for i, word in row {
    sum = u128.mul_wide(word, factor).wrapping_add(widen(total[i])).wrapping_add(widen(carry))
    total[i] = sum.low
    carry = sum.high
  }

  carry
}

// Subtracts `row * factor` from `total`, and returns the word that's borrowed.
fn subtract_multiple(edit total: [u64], row: [u64], factor: u64) -> u64 {
  require total.size == row.size

  var borrow = u64(0)
  for i, word in row {
    amount = u128.mul_wide(word, factor).wrapping_add(widen(borrow))
    borrow = amount.high +% u64(total[i] < amount.low)
    total[i] = total[i] -% amount.low
  }

  borrow
}

inline fn widen(word: u64) -> U128 { U128 { low: word } }
