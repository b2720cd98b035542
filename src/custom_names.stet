// Finds the targets and cameras that the owner has named, in the name of one file or folder.
import unicode
import ./characters { is_word_end }
import ./facts { Fact }
import ./vocabulary { separators }

// `text` is as the owner wrote it.
pub data CustomName { text: Text, meaning: Fact }

// `start` and `end` are where the name is in the text.
pub data Mention { name: CustomName, start: Int, end: Int }

// Returns the mentions in order. Of two that overlap, the longer is kept, then the earlier in the
// text, and then the first in `names`.
pub fn find_all(text: Str, names: [CustomName]) -> List<Mention> {
  var found = List<Mention>()
  for name in names {
    for start in 0..text.size {
      if match_at(text, start, name.text) is some(end) { found.push(Mention { name, start, end }) }
    }
  }

  var kept = List<Mention>()
  for mention in found.sorted_by(each => (-each.name.text.char_count(), each.start)) {
    if kept.all(other => other.end <= mention.start or mention.end <= other.start) {
      kept.push(mention)
    }
  }

  kept.sorted_by(mention => mention.start)
}

// Where the name ends, if it's at `start` as whole words.
fn match_at(text: [u8], start: Int, name: Str) -> Int? {
  if not is_word_end(text, start - 1) { return none }
  var at = start
  for wanted in name.chars {
    (found, size) = try text.decode_char(at)
    if plain(found) != plain(wanted) { return none }
    at += size
  }

  if is_word_end(text, at) { at } else { none }
}

// Case doesn't matter, and nor does which separator is used.
fn plain(letter: Char) -> Char {
  if separators.bytes.any(byte => Char(byte) == letter) { ' ' } else { unicode.fold_char(letter) }
}
