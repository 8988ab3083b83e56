# Notes

## Open questions about the spec
- **Should a subject that ends in a word take that word with digits joined to it?** It doesn't, so
  that `J B,,` leaves out the Cutter number J B123. But then `J q,,` leaves out J q599.7, and that
  row has to be `J q,J q`.
- **Should a point and a space also end a volume, or a Library of Congress class?** They don't,
  where that's the first number. So REF QA76. 5 is still 76.5 with `--scheme lc`. And FIC ODA
  v2. 2019 files just as v.2. 2019 does, as volume 2.2019, which is before v3 but after v2 2020.

## Rules that must always hold
1. Every cataloged book, on the shelf or on loan, is in exactly one bay's range and one aisle's.
2. That range is the right one: it sends the reader to where the book is shelved.
3. A boundary is never shortened so far that it stops separating the books on either side.
4. A boundary is no longer than it has to be, and no range reads backwards.
5. Call numbers sort by their parts: decimals as decimals, and whole numbers by their value.
6. If the input has a mistake, I'm told where, and the signs that I had are left alone.
7. An unknown status, or a Dewey bay whose shelved books run into another collection, never passes
   without a note.
8. Volume 2 files before volume 10, in every spelling that README.md lists.
9. A Dewey subject with no `to` never takes a book just because a longer word begins with its last
   word.

## Other rules
Filing:
- Nothing comes before something, and numbers before words. So the numbered books come first, and
  then the collections in alphabetical order, wherever they stand in the building.
- Case, accents and apostrophes are ignored, and other punctuation separates parts.
- Leading zeros and a decimal's trailing zeros are ignored. 92 files as 092, and not with 920.
- A class number may have slashes anywhere after its whole number, spaces beside its point, or a
  comma for its point. So 641. 5 is 641.5, but 641, 2019 has a year.
- Digits that are joined to letters are a Cutter number, which is a decimal: S649 is before S65.
- But joined to the first word they're a class number, as in J599.7, so a Cutter number can't come
  first: a leading S649 files after S65. With `--scheme lc`, so is the first number after any word,
  as in REF E184.
- A Dewey class of three digits that's joined to a later word, as in J q599.7, is filed and cut like
  the Cutter number q5997. That's the right order among such numbers, but they all follow J q 600.
- But a point with a space after it ends such digits, so B L699. 2019 has a year, and J q599. 7 has
  the whole number 7.
- A small v is a volume's unless it follows a letter, whatever apostrophes or accents are between.
  So S65v2 is volume 2, and O'v2 is a Cutter number.

Ranges:
- A collection's name is guessed: it's the first word and any FIC or BIO after it, however they're
  punctuated. So J E, J FICTION and fiction that's marked with just its author aren't collections.
- A loan that sorts between two bays goes at the end of the earlier one, unless the later one opens
  the loan's collection.
- Copies of a bay's first book all belong to that bay, and a note asks staff to check that they're
  there. Two bays with the same first book are refused: list them as one.
- A range includes its end, and stops there. So ranges have gaps between them, and a book that's
  bought later may fall into one.
- An end is cut from the call number as the catalog writes it. It's never cut inside a whole number
  or a collection's name. A lone word other than FIC or BIO may be an author's name, and can be cut.
- Brackets that a cut leaves open are closed on the sign, as in [Fic] or FIC (S).
- An end that says "exactly" is the last book's call number in full, even its trailing zeros.
- A range whose two ends are the same is printed as one call number.
- A loan that's marked just E counts as one of the collection that E SEUSS is in.
- Books that sort before the first bay's first book go in that bay, with a note unless they're loans.
- For the note on a bay that runs into another collection, books with no prefix are one collection.
  That includes a lone word such as SMITH, except where it begins the bay and SMITH J is next.
- An aisle that comes up again later in the bays' file gets one sign, with a range for each stretch.

Subjects:
- A book takes the narrowest subject that holds it. Of two that overlap, it takes the one that
  starts later, and of two with the same ends, the later row. 641 – 641.9 is narrower than 641.
- A subject's trailing zeros are ignored too, so 641.50 takes in 641.59, and B L0 is the word B L.
- Subjects go by the whole call number, so J 599 needs a row of its own beside 599.
- Up to three subjects lead, by their number of books, and ties are in shelf order.
- The finder leaves out subjects with no books, and a wide one includes the narrow ones inside it.
  It files their names by the same rules as call numbers, so case and accents are ignored.

Files:
- Headings may have capitals, or spaces for underscores. Cells may be separated by commas,
  semicolons, tabs or bars. Blank rows are skipped, but a book with no call number is a mistake.
- Names of aisles, bays and subjects are compared as they're written, so a and A are two aisles.
- Only spaces, hyphens and underscores separate a status's words, so "Due: 1/21" isn't known.
- A note says so if no book is on loan, since the status column may have another heading.
- A run that's killed or fails as it saves may leave some pages old and some new, but none in part.
