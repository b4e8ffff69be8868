// The choices that all the makers of random programs need.
pub trait Dice { below(edit self, count: Int) -> Int }

// Returns true this many times in a hundred.
pub fn Dice.percent(edit self, percent: Int) -> Bool { @below(100) < percent }

pub fn Dice.one_of(edit self, words: [Text]) -> Text { words[@below(words.size)] }
