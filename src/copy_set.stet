// A set of copies, with a bit for each. Unlike a BitSet, it can be a table's key.
import ./names { CopyNumber }

// The last word is never 0, so sets with the same copies are equal.
pub type CopySet { words: List<u64> = [] }

pub CopySet is Ordered

pub fn CopySet.of(numbers: [CopyNumber]) -> CopySet {
  last = numbers.max() else return CopySet {}
  var words = List.filled(last / 64 + 1, u64(0))
  for number in numbers { words[number / 64] |= u64(1) << (number % 64) }
  CopySet { words }
}

pub fn CopySet.has(self, number: CopyNumber) -> Bool {
  @words.get(number / 64) is some(word) and ((word >> (number % 64)) & 1) == 1
}

test "a set has just its own numbers, in whatever order they came" (numbers: List<u8>) {
  set = CopySet.of(numbers.map(number => CopyNumber(number)))
  expect set == CopySet.of(numbers.reversed().map(number => CopyNumber(number)))
  for number in 0..300 { expect set.has(number) == numbers.any(it => it == number) }
}
