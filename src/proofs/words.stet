part of words

pub proof fn places_multiply(m: Int, n: Int) {
  require m >= 0, n >= 0
  claim place(m + n) == place(m) * place(n)

  if n > 0 { places_multiply(m, n - 1) }
}

pub proof fn split(words: [u64], at: Int) {
  require 0 <= at <= words.size
  claim value(words) == value(words[..at]) + value(words[at..]) * place(at)

  if at < words.size {
    split(words[..words.size - 1], at)
    places_multiply(at, words.size - 1 - at)
  }
}

pub proof fn fits(words: [u64]) {
  claim value(words) < place(words.size)

  if words.size > 0 { fits(words[..words.size - 1]) }
}

pub proof fn zeros(words: [u64]) {
  require every word in words { word == 0 }
  claim value(words) == 0

  if words.size > 0 { zeros(words[..words.size - 1]) }
}

proof fn store(words: [u64], at: Int, word: u64) {
  claim if 0 <= at < words.size {
    value(words.with_item_at(at, word)) == value(words) + (word - words[at]) * place(at)
  }

  if 0 <= at < words.size {
    spec rest = words[..words.size - 1]
    store(rest, at, word)
  }
}

// What it's worth to change only the words from `first` to `last`.
proof fn replace_run(before: [u64], after: [u64], first: Int, last: Int) {
  require 0 <= first <= last < before.size == after.size
  require before[..first] == after[..first], before[last + 1..] == after[last + 1..]
  claim value(after) - value(before)
    == (
      value(after[first..last]) - value(before[first..last])
        + (after[last] - before[last]) * place(last - first)
    ) * place(first)

  split(before[..last], first)
  split(after[..last], first)
  places_multiply(first, last - first)
}
