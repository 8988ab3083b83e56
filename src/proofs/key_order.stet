// Why keys sort as the filing rules say.
part of sort_key

spec fn encoded(parts: [Part]) -> [u8] {
  decreases parts.size
  claim (result.size == 0) == (parts.size == 0)
  claim result.size == 0 or result[0] <= word_tag

  if parts.size == 0 { [] } else { tagged(parts[0]) + encoded(parts[1..]) }
}

spec fn tagged(part: Part) -> [u8] {
  [if part.letters.size == 0 { number_tag } else { word_tag }] + body(part)
}

spec fn body(part: Part) -> [u8] {
  start = if part.letters.size == 0 { marked(part.whole) } else { part.letters }
  start + trimmed(part.decimals)
}

spec fn marked(whole: [u8]) -> [u8] {
  repeated_byte(whole_digit_mark, significant_digits(whole).size) + significant_digits(whole)
}

spec fn significant_digits(whole: [u8]) -> [u8] {
  digits = whole.trim_start_chars("0")
  if digits.size == 0 { ['0'] } else { digits }
}

spec fn trimmed(decimals: [u8]) -> [u8] { decimals.trim_end_chars("0") }

proof fn encoding_keeps_order(a: [Part], b: [Part]) {
  require every part in a { is_part(part) }
  require every part in b { is_part(part) }
  decreases a.size

  claim encoded(a).less(encoded(b)) == filing.files_before(a, b)

  if a.size > 0 and b.size > 0 {
    encoding_keeps_order(a[1..], b[1..])
    tagged_keeps_order(a[0], b[0])
    tagged_decides(a[0], b[0], encoded(a[1..]), encoded(b[1..]))
  }
}

proof fn tagged_decides(a: Part, b: Part, after_a: [u8], after_b: [u8]) {
  require is_part(a), is_part(b)
  require after_a.size == 0 or after_a[0] <= word_tag, after_b.size == 0 or after_b[0] <= word_tag

  claim (tagged(a) + after_a).less(tagged(b) + after_b)
    == if tagged(a) == tagged(b) { after_a.less(after_b) } else { tagged(a).less(tagged(b)) }

  field_decides(body(a), body(b), after_a, after_b, '0')
  same_size_decides([tagged(a)[0]], [tagged(b)[0]], body(a) + after_a, body(b) + after_b)
}

proof fn tagged_keeps_order(a: Part, b: Part) {
  require is_part(a), is_part(b)
  claim tagged(a).less(tagged(b)) == part_before(a, b)

  decimals_keep_order(a.decimals, b.decimals)
  same_size_decides([tagged(a)[0]], [tagged(b)[0]], body(a), body(b))
  if a.letters.size > 0 and b.letters.size > 0 {
    field_decides(a.letters, b.letters, trimmed(a.decimals), trimmed(b.decimals), 'A')
  } else if a.letters.size == 0 and b.letters.size == 0 {
    whole_decides(a.whole, b.whole, trimmed(a.decimals), trimmed(b.decimals))
  }
}

// A number with more marks has more digits, and so it's larger.
proof fn whole_decides(a: [u8], b: [u8], after_a: [u8], after_b: [u8]) {
  require are_digits(a), are_digits(b)

  claim (marked(a) + after_a).less(marked(b) + after_b)
    == if value(a) == value(b) { after_a.less(after_b) } else { value(a) < value(b) }

  (x, y) = (significant_digits(a), significant_digits(b))
  keeps_value(a)
  keeps_value(b)  // Neither number's leading zeros matter.
  marks_a = repeated_byte(whole_digit_mark, x.size)
  marks_b = repeated_byte(whole_digit_mark, y.size)
  field_decides(marks_a, marks_b, x + after_a, y + after_b, whole_digit_mark)
  less_past(marks_a, marks_b, min(x.size, y.size))
  if x.size == y.size {
    digits_keep_order(x, y)
  } else if x.size < y.size {
    longer_is_larger(x, y)
  } else {
    longer_is_larger(y, x)
  }
}

proof fn keeps_value(whole: [u8]) {
  require are_digits(whole)
  claim value(significant_digits(whole)) == value(whole)
}

proof fn longer_is_larger(short: [u8], long: [u8]) {
  require are_digits(short), are_digits(long), short.size < long.size, long[0] != '0'
  decreases long.size

  claim value(short) < value(long)

  if long.size > 1 {
    longer_is_larger(short[..max(short.size - 1, 0)], long[..long.size - 1])
  }
}

proof fn decimals_keep_order(a: [u8], b: [u8]) {
  require are_digits(a), are_digits(b)
  claim trimmed(a).less(trimmed(b)) == filing.is_smaller_decimal(a, b)

  places = max(a.size, b.size)
  digits_keep_order(to_places(a, places), to_places(b, places))
  prove to_places(a, places) == to_places(trimmed(a), places)
  prove to_places(b, places) == to_places(trimmed(b), places)
  padding_keeps_order(trimmed(a), trimmed(b), places)
}

proof fn padding_keeps_order(a: [u8], b: [u8], places: Int) {
  require are_digits(a), a.size <= places, a.size == 0 or a[a.size - 1] != '0'
  require are_digits(b), b.size <= places, b.size == 0 or b[b.size - 1] != '0'
  decreases places

  claim a.less(b) == to_places(a, places).less(to_places(b, places))

  if places > 0 {
    (rest_a, rest_b) = (a[min(a.size, 1)..], b[min(b.size, 1)..])
    padding_keeps_order(rest_a, rest_b, places - 1)
    prove to_places(a, places)[1..] == to_places(rest_a, places - 1)
    prove to_places(b, places)[1..] == to_places(rest_b, places - 1)
  }
}

proof fn digits_keep_order(a: [u8], b: [u8]) {
  require are_digits(a), are_digits(b), a.size == b.size
  decreases a.size

  claim a.less(b) == (value(a) < value(b)) and (a == b) == (value(a) == value(b))

  if a.size > 0 {
    last = a.size - 1
    digits_keep_order(a[..last], b[..last])
    same_size_decides(a[..last], b[..last], a[last..], b[last..])
  }
}

// If what follows two fields sorts below all of their bytes, it only matters when they're equal.
proof fn field_decides(a: [u8], b: [u8], after_a: [u8], after_b: [u8], least: u8) {
  require every byte in a { byte >= least }
  require every byte in b { byte >= least }
  require after_a.size == 0 or after_a[0] < least, after_b.size == 0 or after_b[0] < least
  decreases a.size

  claim (a + after_a).less(b + after_b) == if a == b { after_a.less(after_b) } else { a.less(b) }

  if a.size > 0 and b.size > 0 { field_decides(a[1..], b[1..], after_a, after_b, least) }
}

proof fn same_size_decides(a: [u8], b: [u8], after_a: [u8], after_b: [u8]) {
  require a.size == b.size
  decreases a.size

  claim (a + after_a).less(b + after_b) == if a == b { after_a.less(after_b) } else { a.less(b) }

  if a.size > 0 { same_size_decides(a[1..], b[1..], after_a, after_b) }
}
