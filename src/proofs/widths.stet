// Why subjects can be sorted from the widest to the narrowest.
part of subjects

spec fn are_ordered(a: Range, b: Range, c: Range) -> Bool {
  (is_as_wide(a, b) or is_as_wide(b, a))
    and (is_as_wide(a, c) or not is_as_wide(a, b) or not is_as_wide(b, c))
}

proof fn widths_are_ordered(a: Range, b: Range, c: Range) {
  claim are_ordered(a, b, c)

  reach_carries_over(a, b, c)
}

proof fn reach_carries_over(a: Range, b: Range, c: Range) {
  claim if b.end.key <= c.end.key and a.reaches(c.end) { a.reaches(b.end) }
  claim if goes_as_far(a, b) and b.reaches(c.end) { a.reaches(c.end) }

  if b.end.key <= c.end.key and a.reaches(c.end) { range.reaches_earlier_books(a, b.end, c.end) }
}
