// Draws runs of spaces and punctuation, for the tests of AM and PM.

const choices: List<Char> =
  (` !"#$%&'()*+,-.:;<=>?@[\]^_{|}~` + "\t\u{a0}\u{202f}–—‘’“”«»（）…·").char_list()

pub type Pick = Int where 0 <= it < choices.size
pub type Marks = List<Pick> where it.size <= 3

pub fn spell(picks: Marks) -> Text { picks.map(pick => "{choices[pick]}").join("") }
