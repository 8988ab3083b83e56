// A prefix with a digit changes nothing that follows it. Like the claims about decimals, this is
// about the text, so it would fail if the code and filing.stet both took that digit for the class.
part of sort_key

// 4to QA9 is before 4to QA300, just as CD QA9 is before CD QA300. So too after REF 4to, or MP3.
pub proof fn prefixes_file_like_cd(
  books: (Str, Str),
  discs: (Str, Str),
  scheme: Scheme,
  prefix: DigitPrefix,
  rest_a: [u8],
  rest_b: [u8],
) {
  require prefix.may_lead(rest_a, scheme), prefix.may_lead(rest_b, scheme)
  require fold(books.0).bytes == prefix.text() + " " + rest_a, fold(discs.0).bytes == "CD " + rest_a
  require fold(books.1).bytes == prefix.text() + " " + rest_b, fold(discs.1).bytes == "CD " + rest_b

  claim (key_of(books.0, scheme) < key_of(books.1, scheme))
    == (key_of(discs.0, scheme) < key_of(discs.1, scheme))
}

// REF 4to is "REF ", "4" and "TO". MP3 is "MP" and "3", with no letters after them.
pub spec data DigitPrefix { lead: List<u8>, digits: List<u8>, letters: List<u8> }

spec fn DigitPrefix.text(self) -> [u8] { @lead + @digits + @letters }

// Nothing that could give MP3 decimals may follow it, as the .5 of MP3 .5 does.
spec fn DigitPrefix.may_lead(self, rest: [u8], scheme: Scheme) -> Bool {
  are_digits(@digits)
    and are_letters(@letters)
    and if @letters.size > 0 {
      1 <= @digits.size <= 2 and not has_digit(@lead) and (@lead.size == 0 or @lead.last() == ' ')
    } else {
      scheme == :dewey
        and @lead.size > 0
        and are_letters(@lead)
        and @digits.size == 1
        and not (rest.first() is some('.' | ',' | '/' | ' '))
    }
}
