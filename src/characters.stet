// Tells the digits, words and gaps in a name or a log's line.
import unicode

pub const digit = ascii_set_where(byte => byte is '0'..='9')

pub fn digits(text: [u8], at: Int, count: Int) -> Int? {
  (try text.slice(at, at + count)).parse_digits(10)
}

pub fn is_one_of(text: [u8], at: Int, choices: [u8]) -> Bool {
  text.get(at) is some(byte) and choices.has(byte)
}

// Apostrophes and bytes outside ASCII belong to words, so that "Bode's" has no filter S in it.
pub fn is_word_byte(byte: u8) -> Bool {
  byte.is_letter() or byte.is_digit() or byte == '\'' or byte >= 0x80
}

pub fn is_word_end(text: [u8], at: Int) -> Bool {
  not (text.get(at) is some(byte) and is_word_byte(byte))
}

pub fn is_letter_at(text: [u8], at: Int) -> Bool {
  text.decode_char(at) is some((found, _)) and unicode.is_letter(found)
}

// Spaces and punctuation, including those outside ASCII, such as a dash or a no-break space.
pub fn is_gap(found: Char) -> Bool { not (unicode.is_letter(found) or unicode.is_digit(found)) }

pub fn skip_gap(text: [u8], at: Int) -> Int {
  var end = at
  while text.decode_char(end) is some((found, size)) and is_gap(found) { end += size }
  end
}
