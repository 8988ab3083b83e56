// A call number as it's printed, together with its place in shelf order.
import unicode
import ./sort_key { Scheme, key_of }

pub type CallNumber { pub readonly text: Text, pub readonly key: List<u8>, scheme: Scheme }
  // A call number sorts by what is printed, even after it has been shortened.
  claim @key == key_of(@text, @scheme)

// These belong to a collection's name when they follow its first word, as in J FIC.
const subcollections: List<Text> = [" FIC", " BIO"]

// Returns none if the text has no letter or digit.
pub fn CallNumber.read(written: Str, scheme: Scheme) -> CallNumber? {
  text = unicode.nfc(unicode.words(written).join(" "))
  key = key_of(text, scheme)
  if key.is_empty() { none } else { CallNumber { text, key, scheme } }
}

// The name of the collection, such as FIC or J FIC, or "" if there's none.
fn CallNumber.collection(self) -> Str {
  (word, rest) = unicode.split_prefix_where(@text, unicode.is_letter)
  if rest.is_empty() { return "" }
  for name in subcollections {
    if rest.starts_with_no_case_ascii("{name} ") { return @text.first_bytes(word.size + name.size) }
  }

  word
}

pub fn CallNumber.shares_collection(self, other: CallNumber) -> Bool {
  key_of(@collection(), @scheme) == key_of(other.collection(), other.scheme)
}

// The first `size` bytes of the text, if this call number can be shortened to them. 641.52 can be
// shortened to 641.5, but not to 64, which is another number.
pub fn CallNumber.cut(self, size: Int) -> CallNumber? {
  claim if result is some(short) {
    short.text.is_prefix_of(@text)
      and short.text.size <= max(size, 0)
      and short.key.is_prefix_of(@key)
  }

  text = @text.first_bytes(size)
  if not @reads_well_at(text.size) { return none }
  key = key_of(text, @scheme)
  if key.is_empty() or not @key.starts_with(key) { return none }
  CallNumber { text, key, scheme: @scheme }
}

// F would be a puzzling way to write FIC on a sign, and so would 0 for 000.
fn CallNumber.reads_well_at(self, size: Size) -> Bool {
  splits_zeros = @text.get(size - 1) == '0' and @text.get(size) is some('0'..='9')
  size >= @collection().size and not splits_zeros
}

// The shortest form of this call number that `is_enough` accepts, or else all of it.
pub inline fn CallNumber.shortest(self, is_enough: fn(CallNumber) -> Bool) -> CallNumber {
  for size in 1..@text.size {
    if @cut(size) is some(short) and is_enough(short) { return short }
  }

  self
}
