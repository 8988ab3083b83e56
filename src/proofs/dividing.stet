// What the proofs about decimals, volumes and prefixes share. Each divides two call numbers after
// the lead that they have in common, and then compares what follows it.
part of sort_key

// Two call numbers that begin alike, go on with some digits, and may end with anything at all.
pub spec data Pair {
  start: List<u8>,
  smaller: List<u8>,
  larger: List<u8>,
  ends: (List<u8>, List<u8>),
}

proof fn skips_shared_parts(shared: [Part], a: [Part], b: [Part]) {
  decreases shared.size
  claim filing.files_before(shared + a, shared + b) == filing.files_before(a, b)

  if shared.size > 0 { skips_shared_parts(shared[1..], a, b) }
}

// What leads up to the first number has the same parts as it would by itself.
proof fn divides_before_number(lead: [u8], rest: [u8], context: Context) {
  require not context.has_class(), not has_digit(lead), rest.size > 0, filing.is_digit(rest[0])
  require context.scheme == :lc
    or (context.stage == :first_part and are_letters(lead))
    or not ends_with_letter(lead)
  decreases lead.size

  claim parts_from(lead + rest, context)
    == parts_from(lead, context) + parts_from(rest, context_of_number(lead, context))

  if lead.size == 0 { return }
  if filing.is_letter(lead[0]) {
    word = filing.read_word(lead, context.scheme, context.stage)
    prove filing.read_word(lead + rest, context.scheme, context.stage) == word
    prove word.size == filing.letters_in(lead)
    prove (lead + rest)[word.size..] == lead[word.size..] + rest
    prove end_of(lead[word.size..], context.after_word()) == end_of(lead, context)
    divides_before_number(lead[word.size..], rest, context.after_word())
  } else {
    divides_before_number(lead[1..], rest, context.after_gap(lead[0]))
  }
}

// The context of the number that follows such a lead.
spec fn context_of_number(lead: [u8], context: Context) -> Context {
  Context { ..context, stage: :before_class, behind: end_of(lead, context) }
}

spec fn end_of(lead: [u8], context: Context) -> Behind {
  byte = lead.last() else return context.behind
  if filing.is_letter(byte) { context.after_word().behind } else { filing.as_gap(byte) }
}

// What leads up to a later word has the same parts as it would by itself.
proof fn divides_before_word(lead: [u8], rest: [u8], context: Context) {
  require not ends_with_letter(lead), rest.size > 0, filing.is_letter(rest[0])
  require context.stage != :first_part or has_part(lead)
  decreases lead.size

  claim parts_from(lead + rest, context)
    == parts_from(lead, context) + parts_from(rest, context_of_word(lead, rest, context))

  if lead.size == 0 { return }
  if filing.is_digit(lead[0]) {
    is_class = not context.has_class()
    number = filing.read_number(lead, is_class)
    number_stops_at_word(lead, rest, is_class)
    prefix_stops_at_word(lead, rest, is_class, context.behind)
    prove (lead + rest)[number.size..] == lead[number.size..] + rest
    divides_before_word(lead[number.size..], rest, context.after_number(lead + rest))
  } else if filing.is_letter(lead[0]) {
    word = filing.read_word(lead, context.scheme, context.stage)
    word_stops_at_word(lead, rest, context.scheme, context.stage)
    prove (lead + rest)[word.size..] == lead[word.size..] + rest
    divides_before_word(lead[word.size..], rest, context.after_word())
  } else {
    prove (lead + rest)[1..] == lead[1..] + rest
    divides_before_word(lead[1..], rest, context.after_gap(lead[0]))
  }
}

// The context of the word that follows such a lead. What's just behind a word doesn't matter.
spec fn context_of_word(lead: [u8], rest: [u8], context: Context) -> Context {
  has_class = has_class_after(lead + rest, lead.size, context)
  Context { ..context, stage: if has_class { :after_class } else { :before_class }, behind: :other }
}

// Whether `parts_from` has come to the class, once it has read `size` bytes.
spec fn has_class_after(text: [u8], size: Int, context: Context) -> Bool {
  decreases text.size

  claim if context.has_class() { result }
  claim if 0 <= size <= text.size and not has_digit(text[..size]) { result == context.has_class() }

  if size <= 0 or text.size == 0 { return context.has_class() }
  if filing.is_digit(text[0]) {
    if context.after_number(text).has_class() { return true }
    taken = filing.read_number(text, is_class: true).size
    has_class_after(text[taken..], size - taken, context.after_number(text))
  } else if filing.is_letter(text[0]) {
    taken = filing.read_word(text, context.scheme, context.stage).size
    has_class_after(text[taken..], size - taken, context.after_word())
  } else {
    has_class_after(text[1..], size - 1, context.after_gap(text[0]))
  }
}

// Only a number at the very end of the lead can be made a prefix's, or a class, by the word after
// it.
proof fn prefix_stops_at_word(lead: [u8], rest: [u8], is_class: Bool, behind: Behind) {
  require lead.size > 0, not ends_with_letter(lead), rest.size > 0, filing.is_letter(rest[0])
  claim filing.read_number(lead, is_class).size == lead.size
    or filing.is_prefix_number(lead + rest, behind) == filing.is_prefix_number(lead, behind)

  digits = filing.digits_in(lead)
  point_stops_at_word(lead[digits..], rest, is_class: true)
}

proof fn word_stops_at_word(lead: [u8], rest: [u8], scheme: Scheme, stage: Stage) {
  require lead.size > 0, not ends_with_letter(lead), rest.size > 0, filing.is_letter(rest[0])
  claim filing.read_word(lead + rest, scheme, stage) == filing.read_word(lead, scheme, stage)

  letters = filing.letters_in(lead)
  number_stops_at_word(lead[letters..], rest, is_class: true)
}

proof fn number_stops_at_word(lead: [u8], rest: [u8], is_class: Bool) {
  require rest.size > 0, filing.is_letter(rest[0])
  claim filing.read_number(lead + rest, is_class) == filing.read_number(lead, is_class)

  whole = filing.digits_in(lead)
  runs_stop_at_word(lead, 0, rest)
  runs_stop_at_word(lead, whole, rest)
  point_stops_at_word(lead[whole..], rest, is_class)
  runs_stop_at_word(lead, whole + filing.point_in(lead[whole..], is_class), rest)
}

proof fn point_stops_at_word(lead: [u8], rest: [u8], is_class: Bool) {
  require rest.size > 0, filing.is_letter(rest[0])
  claim filing.point_in(lead + rest, is_class) == filing.point_in(lead, is_class)
}

proof fn runs_stop_at_word(lead: [u8], at: Int, rest: [u8]) {
  require 0 <= at <= lead.size, rest.size > 0, filing.is_letter(rest[0])

  claim (lead + rest)[at..] == lead[at..] + rest
  claim filing.digits_in(lead[at..] + rest) == filing.digits_in(lead[at..])
  claim filing.spacers_in(lead[at..] + rest) == filing.spacers_in(lead[at..])
  claim filing.slashes_in(lead[at..] + rest) == filing.slashes_in(lead[at..])
  claim filing.class_decimals_in(lead[at..] + rest) == filing.class_decimals_in(lead[at..])
}
