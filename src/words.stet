// Arithmetic on whole numbers that are stored as 64-bit words, lowest first. These are the inner
// loops of the whole program. A number may have zero words at its top.
part proofs/words

import u128 { U128 }

// The number that some words stand for.
pub spec fn value(words: [u64]) -> Int {
  claim result >= 0

  if words.size == 0 {
    0
  } else {
    value(words[..words.size - 1]) + words[words.size - 1] * place(words.size - 1)
  }
}

// What a 1 in the word at an index is worth.
pub spec fn place(index: Int) -> Int {
  claim result > 0

  if index <= 0 { 1 } else { place(index - 1) * (1 << 64) }
}

// Adds `addend` to `total`, which must have room for the sum.
pub fn add_into(edit total: [u64], addend: [u64]) {
  require addend.size <= total.size
  claim value(total) == value(old total) + value(addend)

  var carry = u64(0)
  for i, word in addend {
    invariant carry <= 1
      and value(total) + carry * place(i) == value(old total) + value(addend[..i])

    sum = widen(total[i]).wrapping_add(widen(word)).wrapping_add(widen(carry))
    proof store(total, i, sum.low)
    total[i] = sum.low
    carry = sum.high
  }

  var at = addend.size
  while carry != 0 {
    invariant carry <= 1 and value(total) + carry * place(at) == value(old total) + value(addend)

    total[at] = total[at] +% 1
    carry = u64(total[at] == 0)
    at += 1
  }
}

// Subtracts `amount` from `total`, which must be at least as large.
pub fn subtract_from(edit total: [u64], amount: [u64]) {
  require amount.size <= total.size
  claim value(total) == value(old total) - value(amount)

  var borrow = u64(0)
  for i, word in amount {
    invariant borrow <= 1
      and value(total) - borrow * place(i) == value(old total) - value(amount[..i])

    difference = widen(total[i]).wrapping_sub(widen(word)).wrapping_sub(widen(borrow))
    prove difference.low - (difference.high & 1) * (1 << 64) == total[i] - word - borrow
    total[i] = difference.low
    borrow = difference.high & 1
  }

  var at = amount.size
  while borrow != 0 {
    invariant borrow <= 1 and value(total) - borrow * place(at) == value(old total) - value(amount)

    borrow = u64(total[at] == 0)
    proof store(total, at, total[at] -% 1)
    total[at] = total[at] -% 1
    at += 1
  }
}

// Returns the product without its lowest `skip` words, whose partial products are never formed.
// Their carries are lost too, so if `skip` isn't 0 the result may be too small, by less than
// min(a.size, b.size) units of its second word.
pub fn multiply(a: [u64], b: [u64], skip: Size = 0) -> List<u64> {
  require skip <= a.size + b.size
  claim if skip == 0 { value(result) == value(a) * value(b) }

  (short, long) = if a.size <= b.size { (a, b) } else { (b, a) }
  var product = List.filled(a.size + b.size - skip, u64(0))
  proof zeros(product)
  for i in max(skip - long.size, 0)..short.size {
    invariant if skip == 0 {
      value(product) == value(short[..i]) * value(long)
        and every at in i + long.size..product.size { product[at] == 0 }
    }

    spec before = product
    first = max(skip - i, 0)
    end = i + long.size - skip
    product[end] = add_multiple(edit product[i + first - skip..end], long[first..], short[i])
    proof if skip == 0 { replace_run(before, product, i, end) }
  }

  product
}

// Returns the quotient, and whether the division was exact. This is Knuth's Algorithm D.
pub fn divide(dividend: [u64], divisor: [u64]) -> (List<u64>, Bool) {
  require 0 < divisor.size <= dividend.size, divisor[divisor.size - 1] != 0

  size = divisor.size
  if size == 1 {
    (quotient, remainder) = divide_by_word(dividend, divisor[0])
    return (quotient, remainder == 0)
  }

  // With the divisor's top bit set, a guess at a word of the quotient is at most 2 too large.
  scale = [u64(1) << divisor[size - 1].leading_zeros()]
  scaled = multiply(divisor, scale)
  bottom = scaled[..size]
  var rest = multiply(dividend, scale)
  var quotient = List.filled(dividend.size - size + 1, u64(0))
  for at in reverse 0..quotient.size {
    top = rest[at + size]
    var guess = if top < bottom[size - 1] {
      top.div_wide(rest[at + size - 1], bottom[size - 1]).0
    } else {
      u64.max_value()
    }

    // The top word wraps below zero if the guess was too large.
    var left = top -% subtract_multiple(edit rest[at..at + size], bottom, guess)
    while left != 0 {
      guess -= 1
      left = left +% add_multiple(edit rest[at..at + size], bottom, 1)
    }

    quotient[at] = guess
  }

  (quotient, rest[..size].all(word => word == 0))
}

// Returns the quotient and the remainder.
pub fn divide_by_word(dividend: [u64], divisor: u64) -> (List<u64>, u64) {
  require divisor > 0

  var quotient = copy dividend, remainder = u64(0)
  for i in reverse 0..quotient.size {
    (word, left) = remainder.div_wide(quotient[i], divisor)
    quotient[i] = word
    remainder = left
  }

  (quotient, remainder)
}

// Adds `row * factor` to `total`, and returns the word that's carried out.
fn add_multiple(edit total: [u64], row: [u64], factor: u64) -> u64 {
  require total.size == row.size
  claim value(total) + result * place(row.size) == value(old total) + value(row) * factor

  var carry = u64(0)
  for i, word in row {
    invariant value(total) + carry * place(i) == value(old total) + value(row[..i]) * factor

    sum = u128.mul_wide(word, factor).wrapping_add(widen(total[i])).wrapping_add(widen(carry))
    prove sum.low + sum.high * (1 << 64) == word * factor + total[i] + carry
    proof store(total, i, sum.low)
    total[i] = sum.low
    carry = sum.high
  }

  carry
}

// Subtracts `row * factor` from `total`, and returns the word that's borrowed.
fn subtract_multiple(edit total: [u64], row: [u64], factor: u64) -> u64 {
  require total.size == row.size

  var borrow = u64(0)
  for i, word in row {
    amount = u128.mul_wide(word, factor).wrapping_add(widen(borrow))
    borrow = amount.high +% u64(total[i] < amount.low)
    total[i] = total[i] -% amount.low
  }

  borrow
}

inline fn widen(word: u64) -> U128 { U128 { low: word } }
