# Notes

## Open questions about the spec
None.

## Rules that must always hold
1. Every cataloged book, on the shelf or on loan, is in exactly one bay's range and one stretch's,
   when the ranges are read with their exceptions. Those send the reader to where it's shelved, and
   with a list of collections, only ever to a bay and an aisle of its own collection.
2. A boundary is no longer than it has to be, but it always separates the books on either side, and
   no range reads backwards.
3. Call numbers sort by their parts: decimals as decimals, and whole numbers by their value. That
   goes for volumes, in every spelling that README.md lists, and books file in the same order after
   a prefix such as `4to`, or Dewey's `MP3`, as after `CD`.
4. A Dewey subject with no `to` never takes a book just because a longer word begins with its last
   word.
5. If the input has a mistake, staff are told where, and the signs that they had are left alone.
6. An unknown status never passes without a note. Nor, with no list of collections, does a Dewey bay
   whose shelved books run into another collection, and its note covers every such collection.
7. A bay's range is lettered the same way in the table and on all three pages. `--capitals` changes
   nothing else: every count, subject, note and exit code is as it is without the option.

## Other rules
Filing:
- Nothing comes before something, and numbers before words. So the numbered books come first, and
  then the collections in alphabetical order, wherever they stand in the building.
- Case, accents and apostrophes are ignored, and other punctuation separates parts.
- Leading zeros and a decimal's trailing zeros are ignored, in subjects too. So 92 files as 092, the
  subject 641.50 takes in 641.59, and the subject B L0 is the word B L.
- A class number may have slashes anywhere after its whole number, spaces beside its point, or a
  comma for its point. So 641. 5 is 641.5, but 641, 2019 has a year.
- Digits that are joined to letters are a Cutter number, which is a decimal: S649 is before S65.
  Joined to the first word, they're a class number, as in J599.7, so a leading S649 files after S65.
  With `--scheme lc`, so is the first number after any word, as in REF E184.
- Dewey's MP3 is a prefix whatever punctuation is around it, as in [MP3] or MP3/641. J5 .1 has
  decimals, J5a goes on with a letter and v2 is v.2, so those are classes.
- A Dewey class of three digits that's joined to a later word, as in J q599.7, is filed like the
  Cutter number q5997. That's the right order among such numbers, but they all follow J q 600.
- A point with a space after it ends such digits, so B L699. 2019 has a year, and J q599. 7 has the
  whole number 7. It doesn't end a Library of Congress class, or a volume that's the first number.
  So REF QA76. 5 is 76.5 with `--scheme lc`, and FIC ODA v2. 2019 is volume 2.2019, which is before
  v3 but after v2 2020.
- Apostrophes and accents don't part a small v from the letter before it, so O'v2 is a Cutter
  number. S65v2 is volume 2.

Ranges:
- Copies of a bay's first book all belong to that bay, and a note asks staff to check that they're
  there, unless it's the first bay. Two bays with the same first book are refused.
- Books that sort before the first bay's first book go in that bay, with a note unless they're loans.
- Ranges have gaps between them, and a book that's bought later may fall into one.
- An end is cut from the call number as the catalog writes it, and lettered afterward. So with
  `--capitals`, the end Straß becomes STRASS.
- Three joined digits count as a class before later ones only if they have decimals. So
  J q599.7 S649 may be cut to J q599.7 S6, but the S649 of B L699 S649 or J q599 S649 stays whole.
- Trailing zeros are printed in such digits, and in an end that says "exactly". They're still
  ignored, so J q500 A is cut no shorter before J q510.
- A range whose two ends are the same is printed as one call number. From B L500 to B L52, that's
  B L5.
- With `--capitals`, a small v gains a point only where its capital would file elsewhere. So with
  `--scheme lc`, v25 .a1 v2 becomes V25 .A1 V.2.

With no list of collections:
- A collection's name is guessed, and an end is never cut inside it. It's the letters that a call
  number begins with, and a FIC or BIO that comes straight after them, however they're punctuated.
  So J E, J FICTION and fiction that's marked with just its author aren't collections.
- A lone word other than FIC or BIO may be an author's name, and can be cut. It's a collection's
  name only beside a book of that collection, as E is beside E SEUSS. That's so for a loan and the
  next bay's first book, and for a bay's first book and the next one on its shelves.
- For a bay's note, books with no prefix are one collection. So a bay of biographies that runs into
  E and E SEUSS has two other collections.
- An aisle that comes up again later in the bays' file gets one sign, with a range for each stretch.

With a list of collections:
- Each row is a collection of its own, even if another row has the same name, and has its own first
  bay for the rules about copies and early books.
- A prefix is whole parts in both schemes, and so is an exception. So `J q` doesn't take
  J q599.7, and with `--scheme lc`, `Q` doesn't take QA76.
- An end is cut against its neighbors in any collection, so it may look like an exception:
  `A – B except B` has BRONTE, but not B LINCOLN.
- An exception's own quotes are left as they are, and a range's ends are never put in quotes.
- A collection with no bay is only reported once the bays' file has no mistakes.

Subjects:
- Of two subjects with the same ends, a book takes the later row. 641 – 641.9 is narrower than 641.
- Digits that are joined to a later word make it a longer word. So with J classed, `B,,` leaves out
  J B123, and the row that holds J q599.7 whole has to be `J q,J q`.
- What follows a classed prefix is read as a call number of its own, so `q599,,` takes J q599.7.
- A classed prefix such as 4to, or Dewey's MP3, is one word. So `004,,` doesn't take 4to 641.5.
- Leading subjects with the same number of books are in shelf order.
- The finder leaves out subjects with no books, and a wide one includes the narrow ones inside it.
  It files their names by the same rules as call numbers, so case and accents are ignored.

Files:
- Headings may have capitals, or spaces for underscores. Cells may be separated by commas,
  semicolons, tabs or bars. Blank rows are skipped, but a book with no call number is a mistake.
- A column with no heading still needs its separator in every row, the headings' included. Under a
  lone `call_number` with no tab beside it, a tab in a row is just a space.
- Names of aisles, bays and subjects are compared as they're written, so a and A are two aisles.
- Only spaces, hyphens and underscores separate a status's words, so "Due: 1/21" isn't known.
- A note says so if no book is on loan, since the status column may have another heading.
- A run that's killed or fails as it saves may leave some pages old and some new, but none in part.
