// Decimals sort as decimals. These claims are about the text as a reader sees it, so they'd fail if
// the code and filing.stet both divided a call number wrongly.
part of sort_key

// Two call numbers that begin alike, go on with some digits, and may end with anything at all.
pub spec data Pair {
  start: List<u8>,
  smaller: List<u8>,
  larger: List<u8>,
  ends: (List<u8>, List<u8>),
}

spec fn Pair.describes(self, a: [u8], b: [u8]) -> Bool {
  a == @start + @smaller + @ends.0
    and b == @start + @larger + @ends.1
    and are_decimals(@smaller, @ends.0)
    and are_decimals(@larger, @ends.1)
    and filing.is_smaller_decimal(@smaller, @larger)
}

spec fn are_decimals(digits: [u8], end: [u8]) -> Bool {
  digits.size > 0
    and are_digits(digits)
    and (end.size == 0 or not (filing.is_digit(end[0]) or end[0] == '/'))
}

// J 641.49 ZED is before J 641.5 ABE, and QA76.73 is before QA76.8.
pub proof fn classes_sort_as_decimals(
  a: Str,
  b: Str,
  scheme: Scheme,
  lead: [u8],
  whole: [u8],
  pair: Pair,
) {
  require pair.describes(fold(a), fold(b)), pair.start == lead + whole + "."
  require not has_digit(lead), whole.size > 0, are_digits(whole)
  require scheme == :lc or are_letters(lead) or not ends_with_letter(lead)

  claim key_of(a, scheme) < key_of(b, scheme)

  is_lc = scheme == :lc
  (rest_a, rest_b) =
    (whole + "." + pair.smaller + pair.ends.0, whole + "." + pair.larger + pair.ends.1)
  divides_before_number(lead, rest_a, is_lc, true, :space)
  divides_before_number(lead, rest_b, is_lc, true, :space)
  reads_class(whole, pair.smaller, pair.ends.0)
  reads_class(whole, pair.larger, pair.ends.1)  // So the two classes differ only in their decimals.
  behind = end_of(lead, is_lc, true, :space)
  skips_shared_parts(
    filing.parts_of(lead, is_lc),
    parts_from(rest_a, is_lc, false, false, behind),
    parts_from(rest_b, is_lc, false, false, behind),
  )
  sorts_by_parts(a, b, scheme)
}

// And J q599.64 is before J q599.7, where the class is joined to a later word.
pub proof fn joined_classes_sort_as_decimals(
  a: Str,
  b: Str,
  lead: [u8],
  letters: [u8],
  whole: [u8],
  pair: Pair,
) {
  require pair.describes(fold(a), fold(b)), pair.start == lead + letters + whole + "."
  require has_part(lead), not has_digit(lead), not ends_with_letter(lead)
  require letters.size > 0, are_letters(letters), not filing.counts_volumes(letters)
  require whole.size == 3, are_digits(whole)

  claim key_of(a, :dewey) < key_of(b, :dewey)

  rest_a = letters + whole + "." + pair.smaller + pair.ends.0
  rest_b = letters + whole + "." + pair.larger + pair.ends.1
  divides_before_word(lead, rest_a, false, true, false, :space)
  divides_before_word(lead, rest_b, false, true, false, :space)
  reads_joined_class(letters, whole, pair.smaller, pair.ends.0)
  reads_joined_class(letters, whole, pair.larger, pair.ends.1)
  skips_shared_digits(whole, pair.smaller, pair.larger)
  skips_shared_parts(
    filing.parts_of(lead, false),
    parts_from(rest_a, false, false, false, :other),
    parts_from(rest_b, false, false, false, :other),
  )
  sorts_by_parts(a, b, :dewey)
}

// 641.5 S649 is before 641.5 S65, B L699 is before B L7, and QA76.J38 is before QA76.J4.
pub proof fn cutters_sort_as_decimals(
  a: Str,
  b: Str,
  scheme: Scheme,
  lead: [u8],
  letters: [u8],
  pair: Pair,
) {
  require pair.describes(fold(a), fold(b)), pair.start == lead + letters
  require has_part(lead), not ends_with_letter(lead)
  require letters.size > 0, are_letters(letters), not filing.counts_volumes(letters)
  require has_class_in(fold(a), lead.size, scheme)
    or (scheme == :dewey and not is_like_class(pair.smaller, pair.ends.0))
  require has_class_in(fold(b), lead.size, scheme)
    or (scheme == :dewey and not is_like_class(pair.larger, pair.ends.1))

  claim key_of(a, scheme) < key_of(b, scheme)

  is_lc = scheme == :lc
  (rest_a, rest_b) = (letters + pair.smaller + pair.ends.0, letters + pair.larger + pair.ends.1)
  prove fold(a).bytes == lead + rest_a and fold(b).bytes == lead + rest_b
  divides_before_word(lead, rest_a, is_lc, true, false, :space)
  divides_before_word(lead, rest_b, is_lc, true, false, :space)
  (class_a, class_b) = (
    reads_class_in(lead + rest_a, lead.size, is_lc),
    reads_class_in(lead + rest_b, lead.size, is_lc),
  )
  if is_lc {
    finds_lc_class(lead + rest_a, lead.size)
    finds_lc_class(lead + rest_b, lead.size)
  }

  reads_cutter(letters, pair.smaller, pair.ends.0, class_a)
  reads_cutter(letters, pair.larger, pair.ends.1, class_b)
  skips_shared_parts(
    filing.parts_of(lead, is_lc),
    parts_from(rest_a, is_lc, false, class_a, :other),
    parts_from(rest_b, is_lc, false, class_b, :other),
  )
  sorts_by_parts(a, b, scheme)
}

// Whether a call number's class begins in its first `size` bytes. With Library of Congress numbers,
// any digits will do that aren't a prefix's.
spec fn has_class_in(text: [u8], size: Int, scheme: Scheme) -> Bool {
  if scheme == :dewey { return reads_class_in(text, size, false) }
  any at in 0..size { opens_lc_class(text, at, :space) }
}

spec fn opens_lc_class(text: [u8], at: Int, behind: Behind) -> Bool {
  0 <= at < text.size
    and filing.is_digit(text[at])
    and (at == 0 or not filing.is_digit(text[at - 1]))
    and not filing.is_prefix_number(
      text[at..],
      if at == 0 { behind } else { filing.as_gap(text[at - 1]) },
    )
}

spec fn reads_class_in(text: [u8], size: Int, is_lc: Bool) -> Bool {
  has_class_after(text, size, is_lc, true, false, :space)
}

// What `parts_from` has for `has_class`, once it has read `size` bytes.
spec fn has_class_after(
  text: [u8],
  size: Int,
  is_lc: Bool,
  is_first: Bool,
  has_class: Bool,
  behind: Behind,
) -> Bool {
  decreases text.size

  claim if has_class { result }
  claim if 0 <= size <= text.size and not has_digit(text[..size]) { result == has_class }

  if size <= 0 or text.size == 0 { return has_class }
  if filing.is_digit(text[0]) {
    if has_class or not filing.is_prefix_number(text, behind) { return true }
    taken = filing.read_number(text, true).size
    has_class_after(text[taken..], size - taken, is_lc, false, false, :other)
  } else if filing.is_letter(text[0]) {
    taken = filing.read_word(text, is_first or (is_lc and not has_class), has_class).size
    has_class_after(
      text[taken..],
      size - taken,
      is_lc,
      false,
      has_class,
      filing.as_word(is_lc, is_first),
    )
  } else {
    has_class_after(text[1..], size - 1, is_lc, is_first, has_class, filing.as_gap(text[0]))
  }
}

proof fn finds_lc_class(text: [u8], size: Int) {
  require has_class_in(text, size, :lc)
  claim reads_class_in(text, size, true)

  prove every at in 0..size {
    if opens_lc_class(text, at, :space) { reads_class_in(text, size, true) }
  } by {
    if opens_lc_class(text, at, :space) { reaches_lc_class(text, size, at, true, :space) }
  }
}

proof fn reaches_lc_class(text: [u8], size: Int, at: Int, is_first: Bool, behind: Behind) {
  require at < size, opens_lc_class(text, at, behind), behind != :first_dewey_word
  decreases text.size

  claim has_class_after(text, size, true, is_first, false, behind)

  if filing.is_digit(text[0]) {
    if not filing.is_prefix_number(text, behind) { return }
    taken = filing.digits_in(text)
    prove filing.point_in(text[taken..], true) == 0
    prove filing.read_number(text, true).size == taken
    reaches_lc_class(text[taken..], size - taken, at - taken, false, :other)
  } else if filing.is_letter(text[0]) {
    taken = filing.letters_in(text)
    reaches_lc_class(text[taken..], size - taken, at - taken, false, :other)
  } else {
    reaches_lc_class(text[1..], size - 1, at - 1, is_first, filing.as_gap(text[0]))
  }
}

// Three digits that go on past a point with no space after it, as in 599.7 but not 699. 2019.
spec fn is_like_class(digits: [u8], end: [u8]) -> Bool {
  size = filing.point_in(end, true)
  digits.size == 3 and size > 0 and every at in filing.spacers_in(end)..size { end[at] != ' ' }
}

spec fn has_digit(text: [u8]) -> Bool {
  any byte in text { filing.is_digit(byte) }
}

spec fn has_part(text: [u8]) -> Bool {
  has_digit(text) or any byte in text { filing.is_letter(byte) }
}

proof fn reads_class(whole: [u8], decimals: [u8], end: [u8]) {
  require whole.size > 0, are_digits(whole), are_decimals(decimals, end)
  claim filing.read_number(whole + "." + decimals + end, true).part
    == Part { letters: [], whole, decimals }

  text = whole + "." + decimals + end
  prove filing.digits_in(text) == whole.size
  prove filing.point_in(text[whole.size..], true) == 1
  prove text[whole.size + 1..] == decimals + end
  prove filing.class_decimals_in(decimals + end) == decimals.size
}

proof fn reads_joined_class(letters: [u8], whole: [u8], decimals: [u8], end: [u8]) {
  require are_letters(letters), not filing.counts_volumes(letters)
  require whole.size == 3, are_digits(whole), are_decimals(decimals, end)

  claim filing.read_word(letters + whole + "." + decimals + end, false, false).part
    == Part { letters, whole: [], decimals: whole + decimals }

  text = letters + whole + "." + decimals + end
  prove filing.letters_in(text) == letters.size
  reads_class(whole, decimals, end)
}

proof fn reads_cutter(letters: [u8], decimals: [u8], end: [u8], has_class: Bool) {
  require are_letters(letters), not filing.counts_volumes(letters), are_decimals(decimals, end)
  require has_class or not is_like_class(decimals, end)

  claim filing.read_word(letters + decimals + end, false, has_class).part
    == Part { letters, whole: [], decimals }
}

proof fn skips_shared_digits(shared: [u8], a: [u8], b: [u8]) {
  require are_digits(shared), are_digits(a), are_digits(b)
  claim filing.is_smaller_decimal(shared + a, shared + b) == filing.is_smaller_decimal(a, b)

  places = max(a.size, b.size)
  (long_a, long_b) = (to_places(a, places), to_places(b, places))
  digits_keep_order(long_a, long_b)
  digits_keep_order(shared + long_a, shared + long_b)
}

proof fn skips_shared_parts(shared: [Part], a: [Part], b: [Part]) {
  decreases shared.size
  claim filing.files_before(shared + a, shared + b) == filing.files_before(a, b)

  if shared.size > 0 { skips_shared_parts(shared[1..], a, b) }
}

// What leads up to the first number has the same parts as it would by itself.
proof fn divides_before_number(
  lead: [u8],
  rest: [u8],
  is_lc: Bool,
  is_first: Bool,
  behind: Behind,
) {
  require not has_digit(lead), rest.size > 0, filing.is_digit(rest[0])
  require is_lc or (is_first and are_letters(lead)) or not ends_with_letter(lead)
  decreases lead.size

  claim parts_from(lead + rest, is_lc, is_first, false, behind)
    == parts_from(lead, is_lc, is_first, false, behind)
      + parts_from(rest, is_lc, false, false, end_of(lead, is_lc, is_first, behind))

  if lead.size == 0 { return }
  if filing.is_letter(lead[0]) {
    word = filing.read_word(lead, is_first or is_lc, false)
    prove filing.read_word(lead + rest, is_first or is_lc, false) == word
    prove word.size == filing.letters_in(lead)
    prove (lead + rest)[word.size..] == lead[word.size..] + rest
    prove end_of(lead[word.size..], is_lc, false, filing.as_word(is_lc, is_first))
      == end_of(lead, is_lc, is_first, behind)
    divides_before_number(lead[word.size..], rest, is_lc, false, filing.as_word(is_lc, is_first))
  } else {
    divides_before_number(lead[1..], rest, is_lc, is_first, filing.as_gap(lead[0]))
  }
}

// What's behind the number that follows such a lead.
spec fn end_of(lead: [u8], is_lc: Bool, is_first: Bool, behind: Behind) -> Behind {
  byte = lead.last() else return behind
  if filing.is_letter(byte) { filing.as_word(is_lc, is_first) } else { filing.as_gap(byte) }
}

// So does what leads up to a Cutter number.
proof fn divides_before_word(
  lead: [u8],
  rest: [u8],
  is_lc: Bool,
  is_first: Bool,
  has_class: Bool,
  behind: Behind,
) {
  require not ends_with_letter(lead), rest.size > 0, filing.is_letter(rest[0])
  require not is_first or (not has_class and has_part(lead))
  decreases lead.size

  spec has_class_then = has_class_after(lead + rest, lead.size, is_lc, is_first, has_class, behind)
  claim parts_from(lead + rest, is_lc, is_first, has_class, behind)
    == parts_from(lead, is_lc, is_first, has_class, behind)
      + parts_from(rest, is_lc, false, has_class_then, :other)

  if lead.size == 0 { return }
  if filing.is_digit(lead[0]) {
    number = filing.read_number(lead, not has_class)
    number_stops_at_word(lead, rest, not has_class)
    prefix_stops_at_word(lead, rest, not has_class, behind)
    prove (lead + rest)[number.size..] == lead[number.size..] + rest
    has_class_now = has_class or not filing.is_prefix_number(lead + rest, behind)
    divides_before_word(lead[number.size..], rest, is_lc, false, has_class_now, :other)
  } else if filing.is_letter(lead[0]) {
    may_lead_class = is_first or (is_lc and not has_class)
    word = filing.read_word(lead, may_lead_class, has_class)
    word_stops_at_word(lead, rest, may_lead_class, has_class)
    prove (lead + rest)[word.size..] == lead[word.size..] + rest
    divides_before_word(
      lead[word.size..],
      rest,
      is_lc,
      false,
      has_class,
      filing.as_word(is_lc, is_first),
    )
  } else {
    prove (lead + rest)[1..] == lead[1..] + rest
    divides_before_word(lead[1..], rest, is_lc, is_first, has_class, filing.as_gap(lead[0]))
  }
}

// Only a number at the very end of the lead can be made a prefix's, or a class, by the word after
// it.
proof fn prefix_stops_at_word(lead: [u8], rest: [u8], is_class: Bool, behind: Behind) {
  require lead.size > 0, not ends_with_letter(lead), rest.size > 0, filing.is_letter(rest[0])
  claim filing.read_number(lead, is_class).size == lead.size
    or filing.is_prefix_number(lead + rest, behind) == filing.is_prefix_number(lead, behind)

  digits = filing.digits_in(lead)
  point_stops_at_word(lead[digits..], rest, true)
}

proof fn word_stops_at_word(lead: [u8], rest: [u8], may_lead_class: Bool, has_class: Bool) {
  require lead.size > 0, not ends_with_letter(lead), rest.size > 0, filing.is_letter(rest[0])
  claim filing.read_word(lead + rest, may_lead_class, has_class)
    == filing.read_word(lead, may_lead_class, has_class)

  letters = filing.letters_in(lead)
  number_stops_at_word(lead[letters..], rest, true)
}

proof fn number_stops_at_word(lead: [u8], rest: [u8], is_class: Bool) {
  require rest.size > 0, filing.is_letter(rest[0])
  claim filing.read_number(lead + rest, is_class) == filing.read_number(lead, is_class)

  whole = filing.digits_in(lead)
  runs_stop_at_word(lead, 0, rest)
  runs_stop_at_word(lead, whole, rest)
  point_stops_at_word(lead[whole..], rest, is_class)
  runs_stop_at_word(lead, whole + filing.point_in(lead[whole..], is_class), rest)
}

proof fn point_stops_at_word(lead: [u8], rest: [u8], is_class: Bool) {
  require rest.size > 0, filing.is_letter(rest[0])
  claim filing.point_in(lead + rest, is_class) == filing.point_in(lead, is_class)
}

proof fn runs_stop_at_word(lead: [u8], at: Int, rest: [u8]) {
  require 0 <= at <= lead.size, rest.size > 0, filing.is_letter(rest[0])

  claim (lead + rest)[at..] == lead[at..] + rest
  claim filing.digits_in(lead[at..] + rest) == filing.digits_in(lead[at..])
  claim filing.spacers_in(lead[at..] + rest) == filing.spacers_in(lead[at..])
  claim filing.slashes_in(lead[at..] + rest) == filing.slashes_in(lead[at..])
  claim filing.class_decimals_in(lead[at..] + rest) == filing.class_decimals_in(lead[at..])
}
