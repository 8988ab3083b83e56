# Reviews

The bugs in both reviews have been mended. The owner chose to leave the other points as they are.

## 2027-01-07, of cd074dd

What was tried, on the built program:
- 33,000 drawn libraries, in both schemes, with and without a list and `--capitals`. A separate
  reader found each book in one printed range, and in the right bay. 33,000 more, of odd text, never
  crashed it, and `--capitals` changed nothing but their ranges.
- Files that are cut short, doubled, piped in or linked, or that have a byte order mark, markup or
  stray quotes. An `--out` with links or folders in the pages' places, and eight runs at once.
- Two million books, 10,000 bays and 10,000 subjects, which take 3 to 4 seconds and 310 to 450 MB.
- The pages were read as text, and not seen in a browser.

Below, a bay is written `aisle,bay,first_book`. Every run exits with 0, unless it says otherwise.

### Bugs, worst first

1. **A class number after a prefix with a digit is misfiled, if it has a slash, a comma or a space.**
   - Input: `MP3 641,3 ABE`, `MP3 641,49 BIT` (on loan) and `MP3 641,5 COX`. Bays `1,A,"MP3 641,3 ABE"`
     and `2,A,"MP3 641,5 COX"`.
   - Right: BIT is in aisle 1, since .49 is less than .5. SPEC.md says that decimals sort as
     decimals, and NOTES.md allows a comma for the point, slashes, and spaces beside it.
   - Got: BIT is in aisle 2, whose range reads backwards, `MP3 641,5 – MP3 641,49`. There's no note.
   - Likewise `MP3 641.5/945`, `MP3 641/.5945` and `MP3 641. 5945` file before `MP3 641.55`. Listing
     `MP3` in `--collections` doesn't help the first. With `CD` for `MP3`, it files correctly.

2. **A bay that runs into two collections sends readers to the wrong aisle, after its note is cleared.**
   - Input, with no list: `900 ABC`, `973 ZIN` (on loan), `B CURIE`, `DVD ALIEN`, `DVD JAWS` and
     `FIC ABBOTT`. Bays `1,A,900 ABC`, `7,B,DVD JAWS` and `2,A,FIC ABBOTT`. B CURIE does stand in
     aisle 1, but the films begin partway along a bay in aisle 7.
   - Right: staff aren't told that the signs are sound while DVD ALIEN is signed to aisle 1 (rule 2).
   - Got: aisle 1 is `900 – DVD A`, and the only note is `check that B CURIE is in aisle 1, bay A`.
     README.md then says "If the book is there, all is well." An earlier ticket asked for one note
     for each bay, so the owner may have to say which gives way.

3. **With `--scheme lc`, every REF book is signed Medicine, even if REF is listed and classed.**
   - Input: `RA776 .B2` (on loan), `REF AE5 .E5`, `REF KF156 .B5` and `REF KF240 .C6`. Bays
     `1,A,RA776 .B2` and `2,A,REF AE5 .E5`. Subjects `A,,General works`, `K,,Law` and `R,,Medicine`.
     Collections `*,Stacks,` and `REF,Reference,yes`.
   - Right: aisle 2 leads with Law and General works, and the finder has Medicine in aisle 1 alone.
     Aisle 2 has no medical book, and its REF is a listed prefix, not a class.
   - Got: aisle 2 leads with Medicine alone, and the finder has Medicine in `1, 2`. So too
     `D,,World history` takes every DVD. This follows from two of README.md's rules (`Q,,` takes QA,
     and a whole call number leads first), but any table of the main classes has these rows.

4. **By the sign's own advice, books like J q599.7 are in no range.**
   - Input: `J q398.2 GRI`, `J q599.7 BAT` (on loan), `J q641.5 COO` and `J q973 ZIN`. Bays
     `1,A,J q398.2 GRI` and `2,A,J q641.5 COO`.
   - Right: a reader who follows the sign finds each book in one range, as SPEC.md asks.
   - Got: `J – J q5` and `J q6 – J q9`, each above "class and volume numbers are read whole, so 92
     doesn't include 920". Read so, q5 doesn't include q599, and neither range has any of the four.
     NOTES.md gives this cut, but the signs say the opposite.

### For the owner to decide

Each of these was seen, and may be deliberate. None gets a note unless it says so.

Books that are lost or misfiled:
- **Two lone quotes in an ignored column swallow the rows between them.** With a ditto mark `"` as
  the author of both `200 B` and the next book, `300 C`, the bay is signed `100 – 200` and 300 C is
  in no range. It's valid CSV, but it happens between tabs too. Should a cell that runs over several
  lines get a note?
- **Dewey's printed spacing isn't read.** `641.594 36` files after `641.594 5`, and so in the next bay.
- **A small v in a Cutter number is a volume,** and the older records are in mixed case. `qa76 .v53`
  files after `qa76 .v6`, and `--capitals` prints it as `QA76 .V.53`, which is on no spine.
- **Other spellings of a volume are Cutter numbers.** `FIC ODA V10` is signed to the bay before `V2`,
  and `part10` files before `part2`.
- **A class that's joined to a later word needs three digits.** `J q92.45` files after `J q92.5`.

Books in the wrong collection:
- With a list, `B` takes the novel whose Cutter number is `B869j`, as `J` takes J599.7.
- `*` takes any collection that was left off the list, so `REF 030 WOR` is signed as Fiction.
- With no list, J E isn't a collection, so `J E ADAMS` is signed with the J 900s if the first bay
  that begins with a picture book is `J E SEUSS`. So is `PS5 ASTRO` with the PS4 games. And a loan
  marked `AARON` gives `973 – AA`, though ABBOTT opens the next bay.

Wrong subjects:
- `A,Z,Novels`, for fiction that's marked with just its author, also leads every classed J bay.
- A misspelled `classed` heading is ignored, so those collections lose their subjects.

Files:
- Headings that are repeated, as in two exports joined together, are read as rows. The catalog gains
  the book `call_number`, which gets a stray book's note, and J books get the subject `subject`.
- These are refused, with exit 1: a title such as `12" mix` in an ignored column, lines that end in
  a bare CR, and `641,5 ABC` without quotes in a catalog of one column.

## 2027-01-07, second review, of 648560a

The code is the same as above, so those findings stand, and aren't repeated. What was tried:
- 20,000 libraries built from a known floor plan, in both schemes, with listed and classed
  collections, mixed spellings and all four separators. Each label's first and last books, count and
  loans, each bay's leading subjects, and the finder's list by subject were right.
- Unheaded columns, prefixes with digits or symbols, other alphabets, and doing what a note says.
- Mistakes' line numbers after blank lines and cells of several lines, a page that's too large to
  save, and a full or closed output. All were handled.
- A million books with 40,000 subjects (4 seconds), or with a million mistakes (1 second). Two call
  numbers of 20,000 characters took 69 seconds with `--capitals`, but no catalog has those.
- There's no browser here, so still nobody has seen the pages, or whether a sign fits on one sheet.

Bays are written as above. Every run exits with 0, unless it says otherwise.

### Bugs, worst first

1. **After a prefix with a digit, Library of Congress classes are misfiled, however plainly written.**
   This goes further than the first review's bug 1, which needs a slash, a comma or a space.
   - Input, with `--scheme lc`: `4to QA5 .A1`, `4to QA9 .B2` (on loan), `4to QA76 .C3` and
     `4to QA300 .D4` (on loan). Bays `1,A,4to QA5 .A1` and `2,A,4to QA76 .C3`.
   - Right: QA9 is in aisle 1 and QA300 in aisle 2, as they are with `Folio` for `4to`. Whole numbers
     sort by their value (rule 5).
   - Got: each loan is in the other's aisle, with no note. Aisle 2 is `4to QA7 – 4to QA9`, and aisle
     1's label runs from QA300 to QA5. Listing `4to` in `--collections` doesn't help.
   - Bays that begin with `4to QA9 .B2` and then `4to QA76 .C3` are refused as out of order,
     with exit 1.
   - Decimals go wrong too, in both schemes. These ranges were printed: `7DAY QA76.5 – 7DAY QA76.45`,
     and with Dewey, `MP3 J641.5 – MP3 J641.49`.

2. **In a tab-separated catalog whose only heading is `call_number`, an unheaded column becomes part
   of the call number.** A spreadsheet with a remark beside one book is saved this way.
   - Input, with → for a tab: the lines `call_number→`, `FIC KING→`, `FIC LEE→worn`, `FIC LEE H→`
     and `FIC MOSS→`. Bays `1,A,FIC KING` and `2,A,FIC LEE H`.
   - Right: aisle 1 is `FIC – FIC LEE exactly`, as it is with commas, semicolons or bars. README.md
     says that other columns are ignored, and NOTES.md allows tabs.
   - Got: `FIC – FIC K` and `FIC L – FIC M`, so FIC LEE is signed to aisle 2. No note mentions it.
   - A remark beside a bay's first book gets the file refused, with exit 1:
     `FIC KING isn't in the catalog (nearest: FIC KING worn)`.

### For the owner to decide

Each of these was seen, and may be deliberate. None gets a note unless it says so.

Books that are signed to the wrong aisle:
- **Doing what a note says can leave books behind.** With no list, a history bay is followed by
  picture books marked `E`, `E` and `E SEUSS`. The note names E SEUSS. Once a row begins with it, the
  notes stop, and history is signed `900 – E exactly`. NOTES.md counts a lone word as having no
  prefix, but README.md's list of cases with no note leaves that out. Novels marked `ABBOTT` and
  `AUSTEN` likewise give `900 – A`, if the first bay to begin with a novel is `BRONTE`.
- **A prefix that begins with a digit isn't guessed.** With no list, `4K DUNE` is signed with the 004s.
- **A symbol can't mark a collection.** `+641.5 KID` is signed with the adult 641.5s, and `+` is
  refused as a prefix. A symbol can still reach a sign, as in `600 – *641`.
- **With `--scheme lc`, a listed `E` for picture books takes the history book `E184 .A1`.** That
  was tried with the book on loan.
- **One set's volumes have to be spelled alike.** `FIC ODA vol.2` is signed after `FIC ODA v.10`.
- **A series number after a Cutter number of three digits is a decimal.** `FIC R884.10` files as
  `FIC R884.1`, a bay before `FIC R884.2`. With `R88`, it's the tenth.

Other alphabets:
- **Letters file in Unicode's order.** The Ukrainian `UKR ІВАНИЧУК` files before А, so that loan is
  signed to the first aisle, and not between Ж and К.
- **A range with Arabic or Hebrew letters is likely to be scrambled on the pages,** which don't keep
  its ends apart. With X for an Arabic letter, `956 X – 962` is laid out as `956 962 – X`. That's
  from FriBidi, which follows the same Unicode rules as a browser.

Wrong subjects:
- **A listed prefix that begins with a digit is read as a class.** README.md's own example signs the
  Biography bay "General knowledge", and `4K` films get "Computing". A row such as `4K,,Films` mends it.
- **A range that's typed in one cell holds nothing.** `800-899,,Literature` is accepted, and so are
  `600s` and `6XX`. Books with no subject don't count, so a bay with 100 books in the 800s and one at
  910 is then signed "Travel". Should a subject with no books get a note?
