// What the proofs about decimals, volumes and prefixes share. Each divides two call numbers after
// the lead that they have in common, and then compares what follows it.
part of sort_key

// Two call numbers that begin alike, go on with some digits, and may end with anything at all.
pub spec data Pair {
  start: List<u8>,
  smaller: List<u8>,
  larger: List<u8>,
  ends: (List<u8>, List<u8>),
}

proof fn skips_shared_parts(shared: [Part], a: [Part], b: [Part]) {
  decreases shared.size
  claim filing.files_before(shared + a, shared + b) == filing.files_before(a, b)

  if shared.size > 0 { skips_shared_parts(shared[1..], a, b) }
}

// What leads up to the first number has the same parts as it would by itself.
proof fn divides_before_number(
  lead: [u8],
  rest: [u8],
  is_lc: Bool,
  is_first: Bool,
  behind: Behind,
) {
  require not has_digit(lead), rest.size > 0, filing.is_digit(rest[0])
  require is_lc or (is_first and are_letters(lead)) or not ends_with_letter(lead)
  decreases lead.size

  claim parts_from(lead + rest, is_lc, is_first, false, behind)
    == parts_from(lead, is_lc, is_first, false, behind)
      + parts_from(rest, is_lc, false, false, end_of(lead, is_lc, is_first, behind))

  if lead.size == 0 { return }
  if filing.is_letter(lead[0]) {
    word = filing.read_word(lead, is_first or is_lc, false)
    prove filing.read_word(lead + rest, is_first or is_lc, false) == word
    prove word.size == filing.letters_in(lead)
    prove (lead + rest)[word.size..] == lead[word.size..] + rest
    prove end_of(lead[word.size..], is_lc, false, filing.as_word(is_lc, is_first))
      == end_of(lead, is_lc, is_first, behind)
    divides_before_number(lead[word.size..], rest, is_lc, false, filing.as_word(is_lc, is_first))
  } else {
    divides_before_number(lead[1..], rest, is_lc, is_first, filing.as_gap(lead[0]))
  }
}

// What's behind the number that follows such a lead.
spec fn end_of(lead: [u8], is_lc: Bool, is_first: Bool, behind: Behind) -> Behind {
  byte = lead.last() else return behind
  if filing.is_letter(byte) { filing.as_word(is_lc, is_first) } else { filing.as_gap(byte) }
}

// So does what leads up to a Cutter number.
proof fn divides_before_word(
  lead: [u8],
  rest: [u8],
  is_lc: Bool,
  is_first: Bool,
  has_class: Bool,
  behind: Behind,
) {
  require not ends_with_letter(lead), rest.size > 0, filing.is_letter(rest[0])
  require not is_first or (not has_class and has_part(lead))
  decreases lead.size

  spec has_class_then = has_class_after(lead + rest, lead.size, is_lc, is_first, has_class, behind)
  claim parts_from(lead + rest, is_lc, is_first, has_class, behind)
    == parts_from(lead, is_lc, is_first, has_class, behind)
      + parts_from(rest, is_lc, false, has_class_then, :other)

  if lead.size == 0 { return }
  if filing.is_digit(lead[0]) {
    number = filing.read_number(lead, not has_class)
    number_stops_at_word(lead, rest, not has_class)
    prefix_stops_at_word(lead, rest, not has_class, behind)
    prove (lead + rest)[number.size..] == lead[number.size..] + rest
    has_class_now = has_class or not filing.is_prefix_number(lead + rest, behind)
    divides_before_word(lead[number.size..], rest, is_lc, false, has_class_now, :other)
  } else if filing.is_letter(lead[0]) {
    may_lead_class = is_first or (is_lc and not has_class)
    word = filing.read_word(lead, may_lead_class, has_class)
    word_stops_at_word(lead, rest, may_lead_class, has_class)
    prove (lead + rest)[word.size..] == lead[word.size..] + rest
    divides_before_word(
      lead[word.size..],
      rest,
      is_lc,
      false,
      has_class,
      filing.as_word(is_lc, is_first),
    )
  } else {
    prove (lead + rest)[1..] == lead[1..] + rest
    divides_before_word(lead[1..], rest, is_lc, is_first, has_class, filing.as_gap(lead[0]))
  }
}

spec fn reads_class_in(text: [u8], size: Int, is_lc: Bool) -> Bool {
  has_class_after(text, size, is_lc, true, false, :space)
}

// What `parts_from` has for `has_class`, once it has read `size` bytes.
spec fn has_class_after(
  text: [u8],
  size: Int,
  is_lc: Bool,
  is_first: Bool,
  has_class: Bool,
  behind: Behind,
) -> Bool {
  decreases text.size

  claim if has_class { result }
  claim if 0 <= size <= text.size and not has_digit(text[..size]) { result == has_class }

  if size <= 0 or text.size == 0 { return has_class }
  if filing.is_digit(text[0]) {
    if has_class or not filing.is_prefix_number(text, behind) { return true }
    taken = filing.read_number(text, true).size
    has_class_after(text[taken..], size - taken, is_lc, false, false, :other)
  } else if filing.is_letter(text[0]) {
    taken = filing.read_word(text, is_first or (is_lc and not has_class), has_class).size
    has_class_after(
      text[taken..],
      size - taken,
      is_lc,
      false,
      has_class,
      filing.as_word(is_lc, is_first),
    )
  } else {
    has_class_after(text[1..], size - 1, is_lc, is_first, has_class, filing.as_gap(text[0]))
  }
}

// Only a number at the very end of the lead can be made a prefix's, or a class, by the word after
// it.
proof fn prefix_stops_at_word(lead: [u8], rest: [u8], is_class: Bool, behind: Behind) {
  require lead.size > 0, not ends_with_letter(lead), rest.size > 0, filing.is_letter(rest[0])
  claim filing.read_number(lead, is_class).size == lead.size
    or filing.is_prefix_number(lead + rest, behind) == filing.is_prefix_number(lead, behind)

  digits = filing.digits_in(lead)
  point_stops_at_word(lead[digits..], rest, true)
}

proof fn word_stops_at_word(lead: [u8], rest: [u8], may_lead_class: Bool, has_class: Bool) {
  require lead.size > 0, not ends_with_letter(lead), rest.size > 0, filing.is_letter(rest[0])
  claim filing.read_word(lead + rest, may_lead_class, has_class)
    == filing.read_word(lead, may_lead_class, has_class)

  letters = filing.letters_in(lead)
  number_stops_at_word(lead[letters..], rest, true)
}

proof fn number_stops_at_word(lead: [u8], rest: [u8], is_class: Bool) {
  require rest.size > 0, filing.is_letter(rest[0])
  claim filing.read_number(lead + rest, is_class) == filing.read_number(lead, is_class)

  whole = filing.digits_in(lead)
  runs_stop_at_word(lead, 0, rest)
  runs_stop_at_word(lead, whole, rest)
  point_stops_at_word(lead[whole..], rest, is_class)
  runs_stop_at_word(lead, whole + filing.point_in(lead[whole..], is_class), rest)
}

proof fn point_stops_at_word(lead: [u8], rest: [u8], is_class: Bool) {
  require rest.size > 0, filing.is_letter(rest[0])
  claim filing.point_in(lead + rest, is_class) == filing.point_in(lead, is_class)
}

proof fn runs_stop_at_word(lead: [u8], at: Int, rest: [u8]) {
  require 0 <= at <= lead.size, rest.size > 0, filing.is_letter(rest[0])

  claim (lead + rest)[at..] == lead[at..] + rest
  claim filing.digits_in(lead[at..] + rest) == filing.digits_in(lead[at..])
  claim filing.spacers_in(lead[at..] + rest) == filing.spacers_in(lead[at..])
  claim filing.slashes_in(lead[at..] + rest) == filing.slashes_in(lead[at..])
  claim filing.class_decimals_in(lead[at..] + rest) == filing.class_decimals_in(lead[at..])
}
