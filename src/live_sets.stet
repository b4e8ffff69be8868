// The kinds of set in which a backward pass can keep what's live.
import bitset { BitSet }

pub trait LiveSet: Copy + Owned {
  type Saved: Owned  // the form in which one is kept for each of a function's loops

  clear(edit self)
  add_all(edit self, other: Self)
  has_all(self, other: Self) -> Bool
  saved(self) -> Self.Saved
  add_saved(edit self, saved: Self.Saved)
}

// Bits suit a pass that may have many things live, since it copies them at every branch, on every
// trip round a loop.
BitSet is LiveSet {
  // Each word that isn't 0, after its index. The whole set would take room at each loop for all of
  // the function's variables.
  Saved = List<(Size, u64)>

  fn clear(edit self) { @clear() }
  fn add_all(edit self, other: BitSet) { @add_all(other) }
  fn has_all(self, other: BitSet) -> Bool { @has_all(other) }

  fn saved(self) -> List<(Size, u64)> {
    var saved = List<(Size, u64)>()
    for index, word in @key() {
      if word != 0 { saved.push((index, word)) }
    }

    saved
  }

  fn add_saved(edit self, saved: List<(Size, u64)>) {
    (last, _) = saved.last() else return
    var words = List.filled(last + 1, u64(0))
    for (index, word) in saved { words[index] = word }
    @add_all(BitSet.of_words(words))
  }
}

// Names suit a pass that goes through its few live things at every statement. With bits, it would
// go past all the dead ones too.
Set<T: Key + Copy + Owned> is LiveSet {
  Saved = Set<T>

  fn clear(edit self) { @clear() }
  fn add_all(edit self, other: Set<T>) { @add_all(other) }
  fn has_all(self, other: Set<T>) -> Bool { @has_all(other) }
  fn saved(self) -> Set<T> { self }
  fn add_saved(edit self, saved: Set<T>) { @add_all(saved) }
}
