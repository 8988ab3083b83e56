# Notes

## Open questions about the spec
None.

## Rules that must always hold
1. Every cataloged book, on the shelf or on loan, is in exactly one bay's range and one stretch's,
   when the ranges are read with their exceptions.
2. That range is the right one: it sends the reader to where the book is shelved.
3. A boundary is never shortened so far that it stops separating the books on either side.
4. A boundary is no longer than it has to be, and no range reads backwards.
5. Call numbers sort by their parts: decimals as decimals, and whole numbers by their value.
6. If the input has a mistake, I'm told where, and the signs that I had are left alone.
7. An unknown status never passes without a note. Nor, with no list of collections, does a Dewey bay
   whose shelved books run into another collection, and its note covers every such collection.
8. Volume 2 files before volume 10, in every spelling that README.md lists.
9. A Dewey subject with no `to` never takes a book just because a longer word begins with its last
   word.
10. With a list of collections, a book is only ever signed to a bay and an aisle of its own
    collection.
11. A bay's range is lettered the same way in the table and on all three pages.
12. `--capitals` changes nothing but the ranges: every count, subject, note and exit code is as it
    is without the option.
13. After a prefix such as `4to`, or Dewey's `MP3`, books file in the same order as after `CD`.

## Other rules
Filing:
- Nothing comes before something, and numbers before words. So the numbered books come first, and
  then the collections in alphabetical order, wherever they stand in the building.
- Case, accents and apostrophes are ignored, and other punctuation separates parts.
- Leading zeros and a decimal's trailing zeros are ignored. 92 files as 092, and not with 920.
- A class number may have slashes anywhere after its whole number, spaces beside its point, or a
  comma for its point. So 641. 5 is 641.5, but 641, 2019 has a year.
- Digits that are joined to letters are a Cutter number, which is a decimal: S649 is before S65.
- But joined to the first word they're a class number, as in J599.7, so a Cutter number can't come
  first: a leading S649 files after S65. With `--scheme lc`, so is the first number after any word,
  as in REF E184.
- But one digit makes a Dewey first word a prefix, whatever punctuation is around it, as in [MP3] or
  MP3/641. J5 .1 has decimals, J5a goes on with a letter and v2 is v.2, so those are classes.
- A Dewey class of three digits that's joined to a later word, as in J q599.7, is filed like the
  Cutter number q5997. That's the right order among such numbers, but they all follow J q 600.
- But a point with a space after it ends such digits, so B L699. 2019 has a year, and J q599. 7 has
  the whole number 7.
- It doesn't end a volume that's the first number, or a Library of Congress class. So REF QA76. 5 is
  76.5 with `--scheme lc`, and FIC ODA v2. 2019 is volume 2.2019: before v3, but after v2 2020.
- A small v is a volume's unless it follows a letter, whatever apostrophes or accents are between.
  So S65v2 is volume 2, and O'v2 is a Cutter number.

Ranges:
- A loan that sorts between two of a collection's bays goes at the end of the earlier one.
- Copies of a bay's first book all belong to that bay, and a note asks staff to check that they're
  there, unless it's the first bay. Two bays with the same first book are refused: list them as one.
- A range includes its end, and stops there. So ranges have gaps between them, and a book that's
  bought later may fall into one.
- An end is cut from the call number as the catalog writes it. It's never cut inside a whole number
  or a collection's prefix, whether that's listed or guessed.
- Three joined digits count as a class before later ones only if they have decimals. So
  J q599.7 S649 may be cut to J q599.7 S6, but the S649 of B L699 S649 or J q599 S649 stays whole.
- Their trailing zeros are printed but still ignored, so J q500 A is cut no shorter before J q510.
- Brackets that a cut leaves open are closed on the sign, as in [Fic] or FIC (S).
- An end that says "exactly" is the last book's call number in full, even its trailing zeros.
- A range whose two ends are the same is printed as one call number. From B L500 to B L52, that's
  B L5.
- Books that sort before the first bay's first book go in that bay, with a note unless they're loans.
- With `--capitals`, an end is cut first and lettered afterward, so the end Straß becomes STRASS.
- A small v gains a point only where its capital would file elsewhere. So with `--scheme lc`,
  v25 .a1 v2 becomes V25 .A1 V.2.

With no list of collections:
- A collection's name is guessed: it's the first word and any FIC or BIO after it, however they're
  punctuated. So J E, J FICTION and fiction that's marked with just its author aren't collections.
- A prefix's digits don't change the guess. So 4to has no collection, and MP3 FIC is in MP and may
  be cut to MP3 F.
- A lone word other than FIC or BIO may be an author's name, and can be cut.
- A loan that sorts between two bays goes in the later one if that opens the loan's collection.
- A loan that's marked just E counts as one of the collection that E SEUSS is in.
- For the note on a bay that runs into another collection, books with no prefix are one collection.
  That includes a lone word such as SMITH, except where it begins the bay and SMITH J is next.
  So a bay of biographies that runs into E and E SEUSS has two other collections.
- An aisle that comes up again later in the bays' file gets one sign, with a range for each stretch.

With a list of collections:
- Each row is a collection of its own, even if another row has the same name.
- Each collection has its own first bay, for the rules above about early books and copies.
- A prefix is whole parts in both schemes, and so is an exception. So `J q` doesn't take J q599.7,
  and with `--scheme lc`, `Q` doesn't take QA76.
- An end is cut against its neighbors in any collection, so it may look like an exception:
  `A – B except B` has BRONTE, but not B LINCOLN.
- After `except`, a prefix with a comma is put between straight double quotes, even 641,5. Any
  quotes of its own are left as they are. A range's ends are never put in quotes.
- A collection with no bay is only reported once the bays' file has no mistakes.

Subjects:
- A book takes the narrowest subject that holds it. Of two that overlap, it takes the one that
  starts later, and of two with the same ends, the later row. 641 – 641.9 is narrower than 641.
- A subject's trailing zeros are ignored too, so 641.50 takes in 641.59, and B L0 is the word B L.
- Digits that are joined to a later word make it a longer word. So `J B,,` leaves out J B123, as
  does `B,,` with J classed, and the row for J q599.7 has to be `J q,J q`.
- Subjects go by the whole call number, so J 599 needs a row of its own beside 599, unless J is
  classed. Then what follows the prefix is read as a call number of its own: `q599,,` takes
  J q599.7. A book that no row holds whole takes the narrowest that holds it that way.
- A classed prefix such as 4to, or Dewey's MP3, is one word. So `004,,` doesn't take 4to 641.5.
- Up to three subjects lead, by their number of books, and ties are in shelf order.
- The finder leaves out subjects with no books, and a wide one includes the narrow ones inside it.
  It files their names by the same rules as call numbers, so case and accents are ignored.

Files:
- Headings may have capitals, or spaces for underscores. Cells may be separated by commas,
  semicolons, tabs or bars. Blank rows are skipped, but a book with no call number is a mistake.
- A column with no heading still needs its separator in every row, the headings' included. Under a
  lone `call_number` with no tab beside it, a tab in a row is just a space.
- Names of aisles, bays and subjects are compared as they're written, so a and A are two aisles.
- Only spaces, hyphens and underscores separate a status's words, so "Due: 1/21" isn't known.
- A note says so if no book is on loan, since the status column may have another heading.
- A run that's killed or fails as it saves may leave some pages old and some new, but none in part.
