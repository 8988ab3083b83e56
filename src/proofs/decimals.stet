// Decimals sort as decimals. These claims are about the text as a reader sees it, so they'd fail if
// the code and filing.stet both divided a call number wrongly.
part of sort_key

spec fn Pair.describes(self, a: [u8], b: [u8]) -> Bool {
  a == @start + @smaller + @ends.0
    and b == @start + @larger + @ends.1
    and are_decimals(@smaller, @ends.0)
    and are_decimals(@larger, @ends.1)
    and filing.is_smaller_decimal(@smaller, @larger)
}

spec fn are_decimals(digits: [u8], end: [u8]) -> Bool {
  digits.size > 0
    and are_digits(digits)
    and (end.size == 0 or not (filing.is_digit(end[0]) or end[0] == '/'))
}

// J 641.49 ZED is before J 641.5 ABE, and QA76.73 is before QA76.8.
pub proof fn classes_sort_as_decimals(
  a: Str,
  b: Str,
  scheme: Scheme,
  lead: [u8],
  whole: [u8],
  pair: Pair,
) {
  require pair.describes(fold(a), fold(b)), pair.start == lead + whole + "."
  require not has_digit(lead), whole.size > 0, are_digits(whole)
  require scheme == :lc or are_letters(lead) or not ends_with_letter(lead)

  claim key_of(a, scheme) < key_of(b, scheme)

  start = Context.at_start(scheme)
  (rest_a, rest_b) =
    (whole + "." + pair.smaller + pair.ends.0, whole + "." + pair.larger + pair.ends.1)
  divides_before_number(lead, rest_a, start)
  divides_before_number(lead, rest_b, start)
  reads_class(whole, pair.smaller, pair.ends.0)
  reads_class(whole, pair.larger, pair.ends.1)  // So the two classes differ only in their decimals.
  context = context_of_number(lead, start)
  skips_shared_parts(
    filing.parts_of(lead, scheme),
    parts_from(rest_a, context),
    parts_from(rest_b, context),
  )
  sorts_by_parts(a, b, scheme)
}

// And J q599.64 is before J q599.7, where the class is joined to a later word.
pub proof fn joined_classes_sort_as_decimals(
  a: Str,
  b: Str,
  lead: [u8],
  letters: [u8],
  whole: [u8],
  pair: Pair,
) {
  require pair.describes(fold(a), fold(b)), pair.start == lead + letters + whole + "."
  require has_part(lead), not has_digit(lead), not ends_with_letter(lead)
  require letters.size > 0, are_letters(letters), not filing.counts_volumes(letters)
  require whole.size == 3, are_digits(whole)

  claim key_of(a, :dewey) < key_of(b, :dewey)

  rest_a = letters + whole + "." + pair.smaller + pair.ends.0
  rest_b = letters + whole + "." + pair.larger + pair.ends.1
  divides_before_word(lead, rest_a, Context.at_start(:dewey))
  divides_before_word(lead, rest_b, Context.at_start(:dewey))
  reads_joined_class(letters, whole, pair.smaller, pair.ends.0)
  reads_joined_class(letters, whole, pair.larger, pair.ends.1)
  skips_shared_digits(whole, pair.smaller, pair.larger)
  context = Context { scheme: :dewey, stage: :before_class, behind: :other }
  skips_shared_parts(
    filing.parts_of(lead, :dewey),
    parts_from(rest_a, context),
    parts_from(rest_b, context),
  )
  sorts_by_parts(a, b, :dewey)
}

// 641.5 S649 is before 641.5 S65, B L699 is before B L7, and QA76.J38 is before QA76.J4.
pub proof fn cutters_sort_as_decimals(
  a: Str,
  b: Str,
  scheme: Scheme,
  lead: [u8],
  letters: [u8],
  pair: Pair,
) {
  require pair.describes(fold(a), fold(b)), pair.start == lead + letters
  require has_part(lead), not ends_with_letter(lead)
  require letters.size > 0, are_letters(letters), not filing.counts_volumes(letters)
  require has_class_in(fold(a), lead.size, scheme)
    or (scheme == :dewey and not is_like_class(pair.smaller, pair.ends.0))
  require has_class_in(fold(b), lead.size, scheme)
    or (scheme == :dewey and not is_like_class(pair.larger, pair.ends.1))

  claim key_of(a, scheme) < key_of(b, scheme)

  start = Context.at_start(scheme)
  (rest_a, rest_b) = (letters + pair.smaller + pair.ends.0, letters + pair.larger + pair.ends.1)
  prove fold(a).bytes == lead + rest_a and fold(b).bytes == lead + rest_b
  divides_before_word(lead, rest_a, start)
  divides_before_word(lead, rest_b, start)
  (context_a, context_b) =
    (context_of_word(lead, rest_a, start), context_of_word(lead, rest_b, start))
  if scheme == :lc {
    finds_lc_class(lead + rest_a, lead.size)
    finds_lc_class(lead + rest_b, lead.size)
  }

  reads_cutter(letters, pair.smaller, pair.ends.0, context_a)
  reads_cutter(letters, pair.larger, pair.ends.1, context_b)
  skips_shared_parts(
    filing.parts_of(lead, scheme),
    parts_from(rest_a, context_a),
    parts_from(rest_b, context_b),
  )
  sorts_by_parts(a, b, scheme)
}

// Whether a call number's class begins in its first `size` bytes. With Library of Congress numbers,
// any digits will do that aren't a prefix's.
spec fn has_class_in(text: [u8], size: Int, scheme: Scheme) -> Bool {
  if scheme == :dewey { return has_class_after(text, size, Context.at_start(:dewey)) }
  any at in 0..size { opens_lc_class(text, at, :space) }
}

spec fn opens_lc_class(text: [u8], at: Int, behind: Behind) -> Bool {
  0 <= at < text.size
    and filing.is_digit(text[at])
    and (at == 0 or not filing.is_digit(text[at - 1]))
    and not filing.is_prefix_number(
      text[at..],
      if at == 0 { behind } else { filing.as_gap(text[at - 1]) },
    )
}

proof fn finds_lc_class(text: [u8], size: Int) {
  require has_class_in(text, size, :lc)

  spec start = Context.at_start(:lc)
  claim has_class_after(text, size, start)

  prove every at in 0..size {
    if opens_lc_class(text, at, :space) { has_class_after(text, size, start) }
  } by {
    if opens_lc_class(text, at, :space) { reaches_lc_class(text, size, at, start) }
  }
}

proof fn reaches_lc_class(text: [u8], size: Int, at: Int, context: Context) {
  require context.scheme == :lc, not context.has_class(), context.behind != :first_dewey_word
  require at < size, opens_lc_class(text, at, context.behind)
  decreases text.size

  claim has_class_after(text, size, context)

  if filing.is_digit(text[0]) {
    if not filing.is_prefix_number(text, context.behind) { return }
    taken = filing.digits_in(text)
    prove filing.point_in(text[taken..], is_class: true) == 0
    prove filing.read_number(text, is_class: true).size == taken
    reaches_lc_class(text[taken..], size - taken, at - taken, context.after_number(text))
  } else if filing.is_letter(text[0]) {
    taken = filing.letters_in(text)
    reaches_lc_class(text[taken..], size - taken, at - taken, context.after_word())
  } else {
    reaches_lc_class(text[1..], size - 1, at - 1, context.after_gap(text[0]))
  }
}

// Three digits that go on past a point with no space after it, as in 599.7 but not 699. 2019.
spec fn is_like_class(digits: [u8], end: [u8]) -> Bool {
  size = filing.point_in(end, is_class: true)
  digits.size == 3 and size > 0 and every at in filing.spacers_in(end)..size { end[at] != ' ' }
}

proof fn reads_class(whole: [u8], decimals: [u8], end: [u8]) {
  require whole.size > 0, are_digits(whole), are_decimals(decimals, end)
  claim filing.read_number(whole + "." + decimals + end, is_class: true).part
    == Part { letters: [], whole, decimals }

  text = whole + "." + decimals + end
  prove filing.digits_in(text) == whole.size
  prove filing.point_in(text[whole.size..], is_class: true) == 1
  prove text[whole.size + 1..] == decimals + end
  prove filing.class_decimals_in(decimals + end) == decimals.size
}

proof fn reads_joined_class(letters: [u8], whole: [u8], decimals: [u8], end: [u8]) {
  require are_letters(letters), not filing.counts_volumes(letters)
  require whole.size == 3, are_digits(whole), are_decimals(decimals, end)

  claim filing.read_word(letters + whole + "." + decimals + end, :dewey, :before_class).part
    == Part { letters, whole: [], decimals: whole + decimals }

  text = letters + whole + "." + decimals + end
  prove filing.letters_in(text) == letters.size
  reads_class(whole, decimals, end)
}

proof fn reads_cutter(letters: [u8], decimals: [u8], end: [u8], context: Context) {
  require are_letters(letters), not filing.counts_volumes(letters), are_decimals(decimals, end)
  require context.has_class()
    or (context.scheme == :dewey
      and context.stage == :before_class
      and not is_like_class(decimals, end))

  claim filing.read_word(letters + decimals + end, context.scheme, context.stage).part
    == Part { letters, whole: [], decimals }
}

proof fn skips_shared_digits(shared: [u8], a: [u8], b: [u8]) {
  require are_digits(shared), are_digits(a), are_digits(b)
  claim filing.is_smaller_decimal(shared + a, shared + b) == filing.is_smaller_decimal(a, b)

  places = max(a.size, b.size)
  (long_a, long_b) = (to_places(a, places), to_places(b, places))
  digits_keep_order(long_a, long_b)
  digits_keep_order(shared + long_a, shared + long_b)
}
