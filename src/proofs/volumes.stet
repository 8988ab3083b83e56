// Volume 2 is before volume 10. Like the claims about decimals, this one is about the text, so it
// would fail if the code and filing.stet both divided a call number wrongly.
part of sort_key

// 741.5 ODA V.2 is before 741.5 ODA V.10, and MAG TIME NO3 is before MAG TIME NO12.
pub proof fn volumes_sort_by_value(
  a: Str,
  b: Str,
  scheme: Scheme,
  lead: [u8],
  word: [u8],
  gap: [u8],
  pair: Pair,
) {
  require pair.start == lead + word + gap, is_volume_label(word, gap)
  require has_part(lead), not ends_with_letter(lead)
  require fold(a).bytes == pair.start + pair.smaller + pair.ends.0
  require fold(b).bytes == pair.start + pair.larger + pair.ends.1
  require is_whole(pair.smaller, pair.ends.0), is_whole(pair.larger, pair.ends.1)
  require value(pair.smaller) < value(pair.larger)

  claim key_of(a, scheme) < key_of(b, scheme)

  start = Context.at_start(scheme)
  rest_a = word + gap + pair.smaller + pair.ends.0
  rest_b = word + gap + pair.larger + pair.ends.1
  divides_before_word(lead, rest_a, start)
  divides_before_word(lead, rest_b, start)
  (context_a, context_b) =
    (context_of_word(lead, rest_a, start), context_of_word(lead, rest_b, start))
  reads_volume(word, gap, pair.smaller, pair.ends.0, context_a)
  reads_volume(word, gap, pair.larger, pair.ends.1, context_b)
  (after_a, after_b) = (parts_from(rest_a, context_a), parts_from(rest_b, context_b))
  prove filing.files_before(after_a[1..], after_b[1..])
  prove filing.files_before(after_a, after_b)
  skips_shared_parts(filing.parts_of(lead, scheme), after_a, after_b)
  sorts_by_parts(a, b, scheme)
}

// Any word will do before a point or a space, but only these may have the number joined to them.
spec fn is_volume_label(word: [u8], gap: [u8]) -> Bool {
  word.size > 0
    and are_letters(word)
    and if gap.size == 0 {
      word == "VOL" or word == "BK" or word == "PT" or word == "NO" or word == "BOOK"
    } else {
      every byte in gap { byte == '.' or byte == ' ' }
    }
}

spec fn is_whole(digits: [u8], end: [u8]) -> Bool {
  digits.size > 0 and are_digits(digits) and (end.size == 0 or not filing.is_digit(end[0]))
}

proof fn reads_volume(word: [u8], gap: [u8], digits: [u8], end: [u8], context: Context) {
  require is_volume_label(word, gap), is_whole(digits, end), context.stage != :first_part

  spec parts = parts_from(word + gap + digits + end, context)
  claim parts.size >= 2 and parts[0] == Part { letters: word, whole: [], decimals: [] }
  claim parts[1].letters.size == 0 and parts[1].whole == digits

  text = word + gap + digits + end
  prove filing.letters_in(text) == word.size
  prove text[word.size..] == gap + (digits + end)
  prove filing.read_word(text, context.scheme, context.stage)
    == filing.Reading { part: Part { letters: word, whole: [], decimals: [] }, size: word.size }
  skips_gap(gap, digits + end, context.after_word())
  prove filing.digits_in(digits + end) == digits.size
  prove filing.read_number(digits + end, is_class: not context.has_class()).part.whole == digits
}

proof fn skips_gap(gap: [u8], rest: [u8], context: Context) {
  require every byte in gap { byte == '.' or byte == ' ' }
  decreases gap.size

  claim parts_from(gap + rest, context)
    == parts_from(rest, Context { ..context, behind: end_of(gap, context) })

  if gap.size > 0 { skips_gap(gap[1..], rest, context.after_gap(gap[0])) }
}
