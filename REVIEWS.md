# Reviews

## 2027-01-07, of cd074dd

What was tried, on the built program:
- 33,000 drawn libraries, in both schemes, with and without a list and `--capitals`. A separate
  reader found each book in one printed range, and in the right bay. 33,000 more, of odd text, never
  crashed it, and `--capitals` changed nothing but their ranges.
- Files that are cut short, doubled, piped in or linked, or that have a byte order mark, markup or
  stray quotes. An `--out` with links or folders in the pages' places, and eight runs at once.
- Two million books, 10,000 bays and 10,000 subjects, which take 3 to 4 seconds and 310 to 450 MB.
- The pages were read as text, and not seen in a browser.

Below, a bay is written `aisle,bay,first_book`. Every run exits with 0, unless it says otherwise.

### Bugs, worst first

1. **A class number after a prefix with a digit is misfiled, if it has a slash, a comma or a space.**
   - Input: `MP3 641,3 ABE`, `MP3 641,49 BIT` (on loan) and `MP3 641,5 COX`. Bays `1,A,"MP3 641,3 ABE"`
     and `2,A,"MP3 641,5 COX"`.
   - Right: BIT is in aisle 1, since .49 is less than .5. SPEC.md says that decimals sort as
     decimals, and NOTES.md allows a comma for the point, slashes, and spaces beside it.
   - Got: BIT is in aisle 2, whose range reads backwards, `MP3 641,5 – MP3 641,49`. There's no note.
   - Likewise `MP3 641.5/945`, `MP3 641/.5945` and `MP3 641. 5945` file before `MP3 641.55`. Listing
     `MP3` in `--collections` doesn't help the first. With `CD` for `MP3`, it files correctly.

2. **A bay that runs into two collections sends readers to the wrong aisle, after its note is cleared.**
   - Input, with no list: `900 ABC`, `973 ZIN` (on loan), `B CURIE`, `DVD ALIEN`, `DVD JAWS` and
     `FIC ABBOTT`. Bays `1,A,900 ABC`, `7,B,DVD JAWS` and `2,A,FIC ABBOTT`. B CURIE does stand in
     aisle 1, but the films begin partway along a bay in aisle 7.
   - Right: staff aren't told that the signs are sound while DVD ALIEN is signed to aisle 1 (rule 2).
   - Got: aisle 1 is `900 – DVD A`, and the only note is `check that B CURIE is in aisle 1, bay A`.
     README.md then says "If the book is there, all is well." An earlier ticket asked for one note
     for each bay, so the owner may have to say which gives way.

3. **With `--scheme lc`, every REF book is signed Medicine, even if REF is listed and classed.**
   - Input: `RA776 .B2` (on loan), `REF AE5 .E5`, `REF KF156 .B5` and `REF KF240 .C6`. Bays
     `1,A,RA776 .B2` and `2,A,REF AE5 .E5`. Subjects `A,,General works`, `K,,Law` and `R,,Medicine`.
     Collections `*,Stacks,` and `REF,Reference,yes`.
   - Right: aisle 2 leads with Law and General works, and the finder has Medicine in aisle 1 alone.
     Aisle 2 has no medical book, and its REF is a listed prefix, not a class.
   - Got: aisle 2 leads with Medicine alone, and the finder has Medicine in `1, 2`. So too
     `D,,World history` takes every DVD. This follows from two of README.md's rules (`Q,,` takes QA,
     and a whole call number leads first), but any table of the main classes has these rows.

4. **By the sign's own advice, books like J q599.7 are in no range.**
   - Input: `J q398.2 GRI`, `J q599.7 BAT` (on loan), `J q641.5 COO` and `J q973 ZIN`. Bays
     `1,A,J q398.2 GRI` and `2,A,J q641.5 COO`.
   - Right: a reader who follows the sign finds each book in one range, as SPEC.md asks.
   - Got: `J – J q5` and `J q6 – J q9`, each above "class and volume numbers are read whole, so 92
     doesn't include 920". Read so, q5 doesn't include q599, and neither range has any of the four.
     NOTES.md gives this cut, but the signs say the opposite.

### For the owner to decide

Each of these was seen, and may be deliberate. None gets a note unless it says so.

Books that are lost or misfiled:
- **Two lone quotes in an ignored column swallow the rows between them.** With a ditto mark `"` as
  the author of both `200 B` and the next book, `300 C`, the bay is signed `100 – 200` and 300 C is
  in no range. It's valid CSV, but it happens between tabs too. Should a cell that runs over several
  lines get a note?
- **Dewey's printed spacing isn't read.** `641.594 36` files after `641.594 5`, and so in the next bay.
- **A small v in a Cutter number is a volume,** and the older records are in mixed case. `qa76 .v53`
  files after `qa76 .v6`, and `--capitals` prints it as `QA76 .V.53`, which is on no spine.
- **Other spellings of a volume are Cutter numbers.** `FIC ODA V10` is signed to the bay before `V2`,
  and `part10` files before `part2`.
- **A class that's joined to a later word needs three digits.** `J q92.45` files after `J q92.5`.

Books in the wrong collection:
- With a list, `B` takes the novel whose Cutter number is `B869j`, as `J` takes J599.7.
- `*` takes any collection that was left off the list, so `REF 030 WOR` is signed as Fiction.
- With no list, J E isn't a collection, so `J E ADAMS` is signed with the J 900s if the first bay
  that begins with a picture book is `J E SEUSS`. So is `PS5 ASTRO` with the PS4 games. And a loan
  marked `AARON` gives `973 – AA`, though ABBOTT opens the next bay.

Wrong subjects:
- `A,Z,Novels`, for fiction that's marked with just its author, also leads every classed J bay.
- A misspelled `classed` heading is ignored, so those collections lose their subjects.

Files:
- Headings that are repeated, as in two exports joined together, are read as rows. The catalog gains
  the book `call_number`, which gets a stray book's note, and J books get the subject `subject`.
- These are refused, with exit 1: a title such as `12" mix` in an ignored column, lines that end in
  a bare CR, and `641,5 ABC` without quotes in a catalog of one column.
