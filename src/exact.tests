// Generated numbers for the tests of arithmetic, which check it against the standard library's.

// Carries, borrows and bad guesses in a division need runs of extreme words.
pub type Word = zero | one | top_bit | full | mixed(u64)
pub type Words = List<Word> where it.size <= 8

pub fn spell(words: [Word]) -> List<u64> {
  words.map(word => match word {
    :zero => u64(0)
    :one => u64(1)
    :top_bit => u64(1) << 63
    :full => u64.max_value()
    :mixed(seed) => (seed +% 1) *% 0x9e37_79b9_7f4a_7c15
  })
}
