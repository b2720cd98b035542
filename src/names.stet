// Reads the facts in the name of one file or folder. Case and order don't matter.
import ./characters { digit, is_letter_at, is_one_of, is_word_byte, is_word_end, skip_gap }
import ./facts { Degrees, Exposure, Fact, Level, Reading, Seconds, Temperature }
import ./custom_names { CustomName }
import ./stamps { Stamp }
import ./vocabulary { Catalog, separators }

const frame_extensions: [Str; 12] = [
  "fits", "fit", "fts", "xisf", "cr2", "cr3", "nef", "arw", "raf", "orf", "rw2", "dng",
]

// The owner's filters, targets and cameras that the vocabulary lacks.
pub type CustomWords { filters: List<Text>, names: List<CustomName> }

pub fn CustomWords.new(
  filters: [Text] = [],
  targets: [Text] = [],
  cameras: [Text] = [],
) -> CustomWords {
  // Targets come first, so that a name that's given as both is a target.
  names = targets.map(text => CustomName { text, meaning: :target(text) })
    + cameras.map(text => CustomName { text, meaning: :camera(text) })
  known = CustomWords { filters, names: [] }
  CustomWords { filters, names: names.filter(name => is_new_name(name.text, known)) }
}

// The name has words, and as a whole they don't already mean something, as Ha and M 31 do.
fn is_new_name(name: Str, known: CustomWords) -> Bool {
  text = name.lower_ascii()
  start = text.bytes.find_where(is_word_byte) else return false
  (token, end) = scan_token(text, start, known)
  token is not :fact(_) or text.bytes[end..].any(is_word_byte)
}

// A file's name without its extension, or none if it isn't a camera's frame.
pub fn frame_stem(name: Str) -> Str? {
  (stem, last) = name.cut_last('.')
  extension = try last
  if frame_extensions.any(known => known.equals_no_case_ascii(extension)) { return stem }
  if ["fz", "gz"].any(packed => packed.equals_no_case_ascii(extension)) {
    frame_stem(stem)
  } else {
    none
  }
}

// A time in a folder's name is when the session began, so only the date is kept.
pub fn read_folder(name: Str, custom_words: CustomWords) -> Reading {
  reading_of(scan_tokens(name, custom_words)).map(fact => {
    if fact is :date(stamp) { :date(Stamp { day: stamp.day }) } else { fact }
  })
}

// A bare 2x2 may describe a mosaic, so it's a binning only in a file's name that gives no other.
pub fn read_name(name: Str, custom_words: CustomWords) -> Reading {
  var tokens = scan_tokens(name, custom_words)
  if tokens.find_where(token => token is :square(_)) is some(at)
      and tokens[at] is :square(side)
      and not tokens.any(token => token is :fact(:binning(_)))
      and not tokens.any(token => token is :square(other) and other != side) {
    tokens[at] = :fact(:binning(side))
  }

  reading_of(tokens)
}

type Token = fact(Fact) | title_words(Text) | square(Level) | noise

fn scan_tokens(name: Str, custom_words: CustomWords) -> List<Token> {
  text = name.lower_ascii()
  mentions = custom_names.find_all(text, custom_words.names)
  var tokens = List<Token>(), at = 0
  while at < text.size {
    if not is_word_byte(text[at]) {
      at += 1
      continue
    }

    // No token may run into a target's name, as H_Alpha would in H_Alpha_Centauri.
    (token, end) = match mentions.first_where(mention => mention.end > at) {
      some(next) if next.start <= at => (Token.fact(next.name.meaning), next.end)
      some(next) => scan_token(text[..next.start], at, custom_words)
      none => scan_token(text, at, custom_words)
    }

    tokens.push(token)
    at = end
  }

  tokens
}

fn reading_of(tokens: [Token]) -> Reading {
  var reading = Reading(), title = List<Text>(), is_title_over = false
  for token in tokens {
    // A title is the first run of free words.
    match token {
      :title_words(words) => if not is_title_over { title.push(words) }
      :square(_) | :noise => is_title_over = is_title_over or not title.is_empty()
      :fact(fact) => {
        is_title_over = is_title_over or not title.is_empty() or not may_precede_title(fact)
        _ = reading.push_unique(fact)
      }
    }
  }

  if not title.is_empty() { reading.push(:title(capitalized(title.join(" ")))) }
  reading
}

// Words after any other fact are a remark, as in 300s_cloudy.
fn may_precede_title(fact: Fact) -> Bool {
  fact.topic() is :kind | :date | :camera | :gain | :offset | :binning
}

fn capitalized(words: Str) -> Text {
  words.words()
    .map(word => {
      first = word.first_bytes(1)
      first.upper_ascii() + word[first.size..]
    })
    .join(" ")
}

fn scan_token(text: Str, at: Int, custom_words: CustomWords) -> (Token, Int) {
  (fact, end) = scan_custom_filter(text, at, custom_words)
    else scan_date(text, at)
    else scan_quantity(text, at)
    else scan_catalog_number(text, at)
    else scan_setting(text, at)
    else return scan_words(text, at)
  (:fact(fact), end)
}

fn has_word_at(text: [u8], at: Int, word: [u8]) -> Bool {
  text.slice(at, at + word.size) == word and is_word_end(text, at + word.size)
}

fn scan_custom_filter(text: Str, at: Int, custom_words: CustomWords) -> (Fact, Int)? {
  found =
    custom_words.filters.filter(name => name.size > 0 and has_word_at(text, at, name.lower_ascii()))
  longest = try found.max_by(name => name.size)
  (vocabulary.meaning(longest.lower_ascii()) else :filter(longest), at + longest.size)
}

fn scan_date(text: Str, at: Int) -> (Fact, Int)? {
  var found = try stamps.scan(text, at)

  // In 2026-10-03_01_20.5C, the 20 is a temperature's, and so 01_20 isn't a time.
  for field in at + "20261003_".size..found.end {
    if is_quantity_field(text, field) {
      found = try stamps.scan(text.bytes[..field], at)
      break
    }
  }

  stamp = found.stamp else return (:impossible(text[at..found.end]), found.end)
  (:date(stamp), found.end)
}

// Two digits that might be a time's begin a number that has a unit.
fn is_quantity_field(text: Str, at: Int) -> Bool {
  is_one_of(text, at - 1, "-_ ")
    and text.skip(at, digit) == at + 2
    and scan_quantity(text, at) is some((_, end))
    and not text[end - 1].is_digit()
}

const letter = ascii_set_where(byte => byte is 'a'..='z')

table Unit | spelling: Str | microseconds: Int {
  s        | "s"           | 1_000_000
  sec      | "sec"         | 1_000_000
  secs     | "secs"        | 1_000_000
  seconds  | "seconds"     | 1_000_000
  ms       | "ms"          | 1_000
  min      | "min"         | 60_000_000
}

const degree_signs: [Str; 4] = ["c", "°c", "deg", "degc"]

// Reads an exposure such as 300s or 20x2.5min, or a temperature such as -10C.
fn scan_quantity(text: Str, at: Int) -> (Fact, Int)? {
  whole_end = text.skip(at, digit)
  if whole_end == at { return none }
  if is_one_of(text, whole_end, "x") { return scan_exposure(text, whole_end + 1) }
  scan_exposure(text, at) else scan_temperature(text, at)
}

// Reads digits, and any fraction after a point or a comma. Its end is returned even if the number
// is too large or too fine to hold.
fn scan_number(text: Str, at: Int) -> (Seconds?, Int)? {
  var end = text.skip(at, digit)
  if end == at { return none }
  if is_one_of(text, end, ".,") and text.skip(end + 1, digit) > end + 1 {
    end = text.skip(end + 1, digit)
  }

  (Seconds.read(text[at..end].replace(",", ".")), end)
}

fn scan_exposure(text: Str, at: Int) -> (Fact, Int)? {
  (number, number_end) = try scan_number(text, at)
  start = if is_one_of(text, number_end, "_ ") { number_end + 1 } else { number_end }
  unit = try Unit.all.first_where(unit => has_word_at(text, start, unit.spelling))
  if unit is :s and start > number_end { return none }  // In 001_S, the S is a filter.

  end = start + unit.spelling.size
  if number?.mul_div(unit.microseconds, 1_000_000, :half_even) is some(seconds)
      and Exposure.of(seconds) is some(exposure) {
    return (:exposure(exposure), end)
  }

  (:impossible(text[at..end]), end)
}

// A number outside the range is passed over, since cameras have names such as QHY 268C.
fn scan_temperature(text: Str, at: Int) -> (Fact, Int)? {
  (number, number_end) = try scan_number(text, at)
  var end = number_end
  if degree_signs.first_where(sign => has_word_at(text, number_end, sign)) is some(sign) {
    end += sign.size
  } else if not is_bare_temperature(text, at, number_end) {
    return none
  }

  size = try Degrees.from_decimal(try number, :half_even)
  (:temperature(try Temperature.of(if is_one_of(text, at - 1, "-") { -size } else { size })), end)
}

// N.I.N.A. writes the temperature with two decimals and no unit, just before the exposure.
fn is_bare_temperature(text: Str, at: Int, end: Int) -> Bool {
  end - at >= 4
    and is_one_of(text, end - 3, ".,")
    and is_one_of(text, end, "_")
    and scan_exposure(text, end + 1) is not none
}

fn scan_catalog_number(text: Str, at: Int) -> (Fact, Int)? {
  for catalog in Catalog.all {
    if not text.bytes[at..].starts_with(catalog.prefix) { continue }
    after = at + catalog.prefix.size
    start = if is_one_of(text, after, separators) { after + 1 } else { after }
    end = text.skip(start, digit)
    number = text.bytes[start..end].parse_digits(10) else continue
    if 1 <= number <= catalog.last and is_word_end(text, end) {
      return (:target("{catalog.shown}{number}"), end)
    }
  }

  none
}

type SettingWord = gain | iso | offset | bin

// Reads a setting such as gain100, ISO_800 or Bin2x2.
fn scan_setting(text: Str, at: Int) -> (Fact, Int)? {
  after = text.skip(at, letter)
  word = try SettingWord.from_name(text[at..after])
  start = if is_one_of(text, after, separators) { after + 1 } else { after }
  (level, level_end) = try scan_level(text, start)

  // In high_gain_300s, the number is an exposure's.
  if (scan_date(text, start) else scan_quantity(text, start)) is not none { return none }

  var end = level_end
  if word is :bin and is_one_of(text, end, "x") {
    (height, height_end) = try scan_level(text, end + 1)
    if height != level { return none }
    end = height_end
  }

  if not is_word_end(text, end) { return none }
  match word {
    :gain => (:gain(:plain(level)), end)
    :iso => (:gain(:iso(level)), end)
    :offset => (:offset(level), end)
    :bin => (:binning(level), end)
  }
}

const max_level_digits = 6

fn scan_level(text: Str, at: Int) -> (Level, Int)? {
  end = text.skip(at, digit)
  if end - at > max_level_digits { return none }
  (try Level.of(try text.bytes[at..end].parse_digits(10)), end)
}

fn word_end(text: [u8], at: Int) -> Int {
  at + (text[at..].find_where(byte => not is_word_byte(byte)) else text.size - at)
}

const squares: [Str; 4] = ["1x1", "2x2", "3x3", "4x4"]

// Reads a phrase of two words if it's a known one, and otherwise one word.
fn scan_words(text: Str, at: Int) -> (Token, Int) {
  if scan_dark_place(text, at) is some((place, after)) { return (:title_words(place), after) }
  end = word_end(text, at)
  word = text[at..end]

  // Flat_Dark_Site is a flat, and not a flat's dark.
  if is_one_of(text, end, separators) and scan_dark_place(text, end + 1) is none {
    phrase_end = word_end(text, end + 1)
    phrase = "{word} {text[end + 1..phrase_end]}"
    if vocabulary.meaning(phrase) is some(fact) { return (:fact(fact), phrase_end) }
    if vocabulary.is_misleading_title(phrase) { return (:title_words(phrase), phrase_end) }
  }

  if vocabulary.meaning(word) is some(fact) { return (:fact(fact), end) }
  if squares.find(word) is some(index) { return (:square(u32(index + 1)), end) }
  if not word.bytes.any(byte => byte.is_digit()) {
    is_free = word.size > 1 and not vocabulary.is_filing_word(word)
    return (if is_free { :title_words(word) } else { :noise }, end)
  }

  // A known word may run into a number, as in Dark300s. One letter isn't enough: G100 isn't green.
  letters_end = text.skip(at, letter)
  letters = text[at..letters_end]
  if letters.size > 1 and text[letters_end].is_digit() {
    if vocabulary.meaning(letters) is some(fact) { return (:fact(fact), letters_end) }
    if vocabulary.is_filing_word(letters) { return (:noise, letters_end) }
  }

  (:noise, end)
}

// Reads a place such as Dark Sky, which may run into a number.
fn scan_dark_place(text: Str, at: Int) -> (Text, Int)? {
  if not has_word_at(text, at, "dark") { return none }
  start = skip_gap(text, at + "dark".size)
  end = text.skip(start, letter)
  if not vocabulary.is_dark_place(text[start..end]) or is_letter_at(text, end) { return none }

  ("dark {text[start..end]}", end)
}
