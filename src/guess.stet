// Guesses the name of a book's collection from its sort key, for when staff list no collections.
// A name is the start of a key, and never a listed row.
import ./sort_key { begins_with_word, first_part }

// These belong to a collection's name when they follow its first word, as in J FIC.
const subcollections: List<Text> = ["FIC", "BIO"]

// The start of a key that names its collection, such as FIC or J FIC. It's empty if there's none.
// Any other word than FIC or BIO that stands alone is taken for an author's name.
pub fn guessed_name(key: [u8]) -> [u8] {
  word = first_part(key)
  if not begins_with_word(key) { return key[..0] }
  if word.size == key.size {
    return if is_subcollection(word) { word } else { key[..0] }
  }

  next = first_part(key[word.size..])
  if is_subcollection(next) { key[..word.size + next.size] } else { word }
}

// A lone E could be an author's name, but beside E SEUSS it's that collection's.
pub fn guessed_name_beside(key: [u8], neighbor: [u8]) -> [u8] {
  if key == guessed_name(neighbor) { key } else { guessed_name(key) }
}

pub fn share_guessed_name(a: [u8], b: [u8]) -> Bool {
  claim result
    == (guessed_name(a) == guessed_name(b) or a == guessed_name(b) or b == guessed_name(a))

  // The first test settles nearly every loan, at half the cost of the second.
  guessed_name(a) == guessed_name(b) or guessed_name_beside(a, b) == guessed_name_beside(b, a)
}

fn is_subcollection(part: [u8]) -> Bool { subcollections.any(name => name.bytes == part[1..]) }
