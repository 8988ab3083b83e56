// The filing rules, as the proofs state them: what a call number's parts are, and which of two
// comes first. Nothing here runs, or knows about sort keys. All text is already in capitals, with
// no accents, and with v10 written as V.10.

// Dewey or Library of Congress. They differ only over a word with digits joined to it.
pub type Scheme = dewey | lc

// A number has whole digits and no letters, and a word has letters and no whole digits.
pub spec data Part { letters: List<u8>, whole: List<u8>, decimals: List<u8> }

// The first part that differs decides, and nothing comes before something.
pub spec fn files_before(a: [Part], b: [Part]) -> Bool {
  decreases a.size

  if a.size == 0 or b.size == 0 { return b.size > 0 }
  if part_before(a[0], b[0]) { return true }
  not part_before(b[0], a[0]) and files_before(a[1..], b[1..])
}

// Numbers come before words, since they have no letters.
pub spec fn part_before(a: Part, b: Part) -> Bool {
  if a.letters != b.letters { return a.letters.less(b.letters) }
  if value(a.whole) != value(b.whole) { return value(a.whole) < value(b.whole) }
  is_smaller_decimal(a.decimals, b.decimals)
}

// Whether 0.a is less than 0.b. Both are written out to the same number of places.
pub spec fn is_smaller_decimal(a: [u8], b: [u8]) -> Bool {
  places = max(a.size, b.size)
  value(to_places(a, places)) < value(to_places(b, places))
}

pub spec fn to_places(decimals: [u8], places: Int) -> [u8] {
  decimals + repeated_byte('0', max(places - decimals.size, 0))
}

pub spec fn value(digits: [u8]) -> Int { value_of_digits(digits, 10) }

pub spec fn are_digits(text: [u8]) -> Bool {
  every byte in text { is_digit(byte) }
}

pub spec fn are_letters(text: [u8]) -> Bool {
  every byte in text { is_letter(byte) }
}

pub spec fn has_digit(text: [u8]) -> Bool {
  any byte in text { is_digit(byte) }
}

pub spec fn has_part(text: [u8]) -> Bool {
  has_digit(text) or any byte in text { is_letter(byte) }
}

pub spec fn ends_with_letter(text: [u8]) -> Bool {
  text.size > 0 and is_letter(text[text.size - 1])
}

pub spec fn is_digit(byte: u8) -> Bool { '0' <= byte <= '9' }
pub spec fn is_letter(byte: u8) -> Bool { 'A' <= byte <= 'Z' or 'a' <= byte <= 'z' or byte >= 128 }

pub spec fn is_part(part: Part) -> Bool {
  are_letters(part.letters)
    and are_digits(part.whole)
    and are_digits(part.decimals)
    and (part.letters.size == 0) != (part.whole.size == 0)
}

// How far a call number has been read. Its class is its first number that isn't in a prefix.
pub type Stage = first_part | before_class | after_class

// What comes just before some text. The start of a call number counts as a space.
pub type Behind = space | first_dewey_word | other

// All that decides how the rest of a call number is read.
pub spec data Context { scheme: Scheme, stage: Stage, behind: Behind }

pub spec fn Context.at_start(scheme: Scheme) -> Context {
  Context { scheme, stage: :first_part, behind: :space }
}

pub spec fn Context.has_class(self) -> Bool { @stage == :after_class }

pub spec fn parts_of(text: [u8], scheme: Scheme) -> [Part] {
  parts_from(text, Context.at_start(scheme))
}

// The parts of what's left of a call number.
pub spec fn parts_from(text: [u8], context: Context) -> [Part] {
  decreases text.size
  claim every part in result { is_part(part) }

  byte = text.first() else return []
  if is_digit(byte) {
    number = read_number(text, is_class: not context.has_class())
    [number.part] + parts_from(text[number.size..], context.after_number(text))
  } else if is_letter(byte) {
    word = read_word(text, context.scheme, context.stage)
    [word.part] + parts_from(text[word.size..], context.after_word())
  } else {
    parts_from(text[1..], context.after_gap(byte))
  }
}

// After the number that `text` begins with.
pub spec fn Context.after_number(self, text: [u8]) -> Context {
  is_prefix = not @has_class() and is_prefix_number(text, @behind)
  Context { ..self, stage: if is_prefix { :before_class } else { :after_class }, behind: :other }
}

pub spec fn Context.after_word(self) -> Context {
  if @stage != :first_part { return Context { ..self, behind: :other } }
  behind: Behind = if @scheme == :dewey { :first_dewey_word } else { :other }
  Context { ..self, stage: :before_class, behind }
}

pub spec fn Context.after_gap(self, byte: u8) -> Context {
  Context { ..self, behind: as_gap(byte) }
}

pub spec fn as_gap(byte: u8) -> Behind {
  if byte == ' ' { :space } else { :other }
}

// A prefix may be one or two digits and then only letters, between spaces, like 4TO. Or it may be
// a first Dewey word and then one digit with no decimals, like MP3.
pub spec fn is_prefix_number(text: [u8], behind: Behind) -> Bool {
  opaque

  digits = digits_in(text)
  end = digits + letters_in(text[digits..])
  match behind {
    :space => 1 <= digits <= 2 and end > digits and (end == text.size or text[end] == ' ')
    :first_dewey_word =>
      digits == 1 and end == digits and point_in(text[end..], is_class: true) == 0
    :other => false
  }
}

// The part that some text begins with, and how many bytes it takes up.
pub spec data Reading { part: Part, size: Int }

pub spec fn read_number(text: [u8], is_class: Bool) -> Reading {
  opaque

  claim 0 <= result.size <= text.size
  claim if text.size > 0 and is_digit(text[0]) { result.size > 0 and is_part(result.part) }

  whole = text[..digits_in(text)]
  point = point_in(text[whole.size..], is_class)
  rest = text[whole.size + point..]
  size = if point == 0 { 0 } else if is_class { class_decimals_in(rest) } else { digits_in(rest) }
  decimals = rest[..size].filter(byte => byte != '/')
  Reading { part: Part { letters: [], whole, decimals }, size: whole.size + point + size }
}

// The size of the decimal point that the text begins with, or 0 if there's none with a digit after
// it. A class number's may have spaces or slashes on either side, and may be a comma if no space
// follows it.
pub spec fn point_in(text: [u8], is_class: Bool) -> Int {
  opaque

  claim 0 <= result <= text.size

  at = if is_class { spacers_in(text) } else { 0 }
  if at == text.size or not (text[at] == '.' or (is_class and text[at] == ',')) { return 0 }
  rest = text[at + 1..]
  gap = if not is_class { 0 } else if text[at] == '.' { spacers_in(rest) } else { slashes_in(rest) }
  size = at + 1 + gap
  if size < text.size and is_digit(text[size]) { size } else { 0 }
}

// Digits that are joined to a word are its decimals, unless they're a class or count volumes. Three
// of them may be a Dewey class even so, and then those after its point are its decimals too, unless
// there's a space after the point.
pub spec fn read_word(text: [u8], scheme: Scheme, stage: Stage) -> Reading {
  opaque

  claim 0 <= result.size <= text.size
  claim if text.size > 0 and is_letter(text[0]) { result.size > 0 and is_part(result.part) }

  letters = text[..letters_in(text)]
  rest = text[letters.size..]
  may_lead_class = stage == :first_part or (scheme == :lc and stage == :before_class)
  size = if may_lead_class or counts_volumes(letters) { 0 } else { digits_in(rest) }
  if size == 3 and stage != :after_class and not is_spaced_point(rest[size..]) {
    class = read_number(rest, is_class: true)
    part = Part { letters, whole: [], decimals: class.part.whole + class.part.decimals }
    return Reading { part, size: letters.size + class.size }
  }

  Reading { part: Part { letters, whole: [], decimals: rest[..size] }, size: letters.size + size }
}

pub spec fn is_spaced_point(text: [u8]) -> Bool {
  opaque

  at = spacers_in(text)
  if at == text.size or text[at] != '.' { return false }
  rest = text[at + 1..]
  slashes_in(rest) < rest.size and rest[slashes_in(rest)] == ' '
}

pub spec fn counts_volumes(word: [u8]) -> Bool {
  word == "BK" or word == "BOOK" or word == "NO" or word == "PT" or word == "VOL"
}

// How many bytes of each kind the text begins with.
pub spec fn digits_in(text: [u8]) -> Int {
  text.find_where(byte => not is_digit(byte)) else text.size
}

pub spec fn letters_in(text: [u8]) -> Int {
  text.find_where(byte => not is_letter(byte)) else text.size
}

pub spec fn slashes_in(text: [u8]) -> Int { text.find_where(byte => byte != '/') else text.size }

pub spec fn spacers_in(text: [u8]) -> Int {
  text.find_where(byte => byte != '/' and byte != ' ') else text.size
}

pub spec fn class_decimals_in(text: [u8]) -> Int {
  text.find_where(byte => not is_digit(byte) and byte != '/') else text.size
}
