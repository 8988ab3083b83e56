// A prefix with a digit changes nothing that follows it. Like the claims about decimals, this is
// about the text, so it would fail if the code and filing.stet both took that digit for the class.
part of sort_key

// 4to QA9 is before 4to QA300, just as CD QA9 is before CD QA300. So too after REF 4to, or MP3.
pub proof fn prefixes_file_like_cd(
  books: (Str, Str),
  discs: (Str, Str),
  scheme: Scheme,
  prefix: DigitPrefix,
  rest_a: [u8],
  rest_b: [u8],
) {
  require prefix.may_lead(rest_a, scheme), prefix.may_lead(rest_b, scheme)
  require fold(books.0).bytes == prefix.text() + " " + rest_a, fold(discs.0).bytes == "CD " + rest_a
  require fold(books.1).bytes == prefix.text() + " " + rest_b, fold(discs.1).bytes == "CD " + rest_b

  claim (key_of(books.0, scheme) < key_of(books.1, scheme))
    == (key_of(discs.0, scheme) < key_of(discs.1, scheme))

  reads_prefix(prefix, rest_a, scheme)
  reads_prefix(prefix, rest_b, scheme)  // So each book is read on from where CD would leave it.
  reads_word("CD", rest_a, Context.at_start(scheme))
  reads_word("CD", rest_b, Context.at_start(scheme))
  (after_a, after_b) =
    (parts_from(rest_a, after_prefix(scheme)), parts_from(rest_b, after_prefix(scheme)))
  skips_shared_parts(prefix.parts(scheme), after_a, after_b)
  skips_shared_parts([word_part("CD")], after_a, after_b)
  sorts_by_parts(books.0, books.1, scheme)
  sorts_by_parts(discs.0, discs.1, scheme)
}

// REF 4to is "REF ", "4" and "TO". MP3 is "MP" and "3", with no letters after them.
pub spec data DigitPrefix { lead: List<u8>, digits: List<u8>, letters: List<u8> }

spec fn DigitPrefix.text(self) -> [u8] { @lead + @digits + @letters }

// Nothing that could give MP3 decimals may follow it, as the .5 of MP3 .5 does.
spec fn DigitPrefix.may_lead(self, rest: [u8], scheme: Scheme) -> Bool {
  are_digits(@digits)
    and are_letters(@letters)
    and if @letters.size > 0 {
      1 <= @digits.size <= 2 and not has_digit(@lead) and (@lead.size == 0 or @lead.last() == ' ')
    } else {
      scheme == :dewey
        and @lead.size > 0
        and are_letters(@lead)
        and @digits.size == 1
        and not (rest.first() is some('.' | ',' | '/' | ' '))
    }
}

spec fn DigitPrefix.parts(self, scheme: Scheme) -> [Part] {
  number = Part { letters: [], whole: @digits, decimals: [] }
  filing.parts_of(@lead, scheme)
    + [number]
    + if @letters.size == 0 { [] } else { [word_part(@letters)] }
}

spec fn word_part(letters: [u8]) -> Part { Part { letters, whole: [], decimals: [] } }

// The context after a prefix and its space.
spec fn after_prefix(scheme: Scheme) -> Context {
  Context { scheme, stage: :before_class, behind: :space }
}

proof fn reads_prefix(prefix: DigitPrefix, rest: [u8], scheme: Scheme) {
  require prefix.may_lead(rest, scheme)
  claim filing.parts_of(prefix.text() + " " + rest, scheme)
    == prefix.parts(scheme) + parts_from(rest, after_prefix(scheme))

  after = prefix.letters + " " + rest
  text = prefix.digits + after
  prove prefix.text() + " " + rest == prefix.lead + text
  divides_before_number(prefix.lead, text, Context.at_start(scheme))
  context = context_of_number(prefix.lead, Context.at_start(scheme))
  prove filing.digits_in(text) == prefix.digits.size
  prove text[prefix.digits.size..] == after
  prove filing.letters_in(after) == prefix.letters.size
  prove filing.point_in(after, is_class: true) == 0
  prove filing.is_prefix_number(text, context.behind)
  number = Part { letters: [], whole: prefix.digits, decimals: [] }
  prove filing.read_number(text, is_class: true)
    == filing.Reading { part: number, size: prefix.digits.size }
  prove parts_from(text, context) == [number] + parts_from(after, context.after_number(text))
  if prefix.letters.size > 0 {
    reads_word(prefix.letters, rest, context.after_number(text))
  } else {
    prove after[1..] == rest
  }
}

proof fn reads_word(letters: [u8], rest: [u8], context: Context) {
  require letters.size > 0, are_letters(letters), not context.has_class()
  claim parts_from(letters + " " + rest, context)
    == [word_part(letters)] + parts_from(rest, after_prefix(context.scheme))
}
