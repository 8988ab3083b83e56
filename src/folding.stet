// Takes out of a call number's spelling all that filing ignores.
import unicode
import ./filing

// In folded text, all that's outside ASCII is letters.
pub fn is_letter(byte: u8) -> Bool { byte.is_letter() or byte >= 128 }

// Puts text in capitals, without accents or apostrophes, so that García files as GARCIA.
// The volume v10 becomes V.10, since in capitals it couldn't be told from the Cutter number V10.
pub fn fold(text: Str) -> Text {
  claim if text.is_ascii() and not text.bytes.has('\'') and not text.bytes.has('`') {
    has_bare_volume(text.bytes) or result == text.upper_ascii()
  }

  plain = if text.is_ascii() and not text.has('`') { text.replace("'", "") } else { unmarked(text) }
  with_volume_points(plain).upper_ascii()
}

fn with_volume_points(take text: Text) -> Text {
  claim has_bare_volume((old text).bytes) or result == old text

  if not text.has('v') { return text }
  var pointed = "", from = 0
  for at in 1..text.size {
    if is_bare_volume(text.bytes, at) {
      pointed.add("{text[from..at]}.")
      from = at
    }
  }

  if from == 0 { text } else { pointed + text[from..] }
}

// Whether there's a digit at `at` that's joined to a small v that follows no letter.
fn is_bare_volume(text: [u8], at: Int) -> Bool {
  text[at].is_digit() and text[at - 1] == 'v' and (at == 1 or not is_letter(text[at - 2]))
}

spec fn has_bare_volume(text: [u8]) -> Bool {
  any at in 1..text.size {
    filing.is_digit(text[at])
      and text[at - 1] == 'v'
      and not filing.ends_with_letter(text[..at - 1])
  }
}

// The text without accents or apostrophes. Letters outside ASCII are put in capitals.
fn unmarked(text: Str) -> Text {
  // A lone ´ is typed for an apostrophe, but Unicode would make it an accent over a space.
  var plain = ""
  for written in unicode.nfkd(text.replace("´", "")).chars {
    char = if Int(written) < 128 { written } else { unicode.upper_char(written) }
    if is_ignored(char) { continue }
    if plain_letters(char) is some(letters) {
      plain.add(letters)
    } else if unicode.digit_value(char) is some(digit) {
      plain.add_int(digit)
    } else if Int(char) < 128 or unicode.is_letter(char) {
      plain.push_char(char)
    } else {
      plain.push(' ')
    }
  }

  plain
}

fn is_ignored(char: Char) -> Bool {
  char is '\'' | '`' | '‘' | '’' | '‛' | '′' | 'ʹ' | '\u{02ba}' | 'ʻ' | 'ʼ' | 'ʽ' | 'ʾ' | 'ʿ'
    or unicode.category(char) is :nonspacing_mark | :spacing_mark | :enclosing_mark | :format
}

// These letters have no accent that Unicode can take off.
table plain_letters(char: Char) -> Str? {
  'Æ'        => "AE"
  'Ð' or 'Đ' => "D"
  'Ħ'        => "H"
  'ĸ'        => "K"
  'Ł'        => "L"
  'Ŋ'        => "N"
  'Ø'        => "O"
  'Œ'        => "OE"
  'ß' or 'ẞ' => "SS"
  'Ŧ'        => "T"
  'Þ'        => "TH"
  else       => none
}
