// Gives each book a subject, and finds the ones that lead in a bay or an aisle.
import unicode
import ./catalog { Catalog, Section }
import ./range { Range }

// A row of the table of subjects. Several rows may have one name.
pub data Subject { name: Text, range: Range }

// `by_book` follows the catalog's order, and has a position in `rows` for each book with a subject.
pub type Subjects { rows: List<Subject>, by_book: List<Size?> }

const max_leading = 3  // More than this can't be read at a glance.

// A book takes the narrowest subject that holds it, so wide ones are filled in first.
pub fn Subjects.of(catalog: Catalog, take rows: List<Subject>) -> Subjects {
  rows.sort_with((a, b) => is_wider(a.range, b.range))
  var by_book = List<Size?>.filled(catalog.books.size, none)
  for at, subject in rows {
    section = catalog.section_in(subject.range)
    by_book[section.from..section.to].fill(at)
  }

  Subjects { rows, by_book }
}

// Of two ranges that only overlap, the one that starts first counts as the wider.
fn is_wider(a: Range, b: Range) -> Bool {
  if a.start.key != b.start.key { return a.start.key < b.start.key }

  // An end takes in all that begins with it, so 641 reaches further than 641.5.
  a.end.key + [u8.max_value()] > b.end.key + [u8.max_value()]
}

// Each subject's name, in alphabetical order, with the books in its ranges. Here a wide subject
// keeps the books of the narrow ones inside it.
pub fn Subjects.index(self, catalog: Catalog) -> List<(Text, List<Section>)> {
  var by_name = Map<Text, List<Section>>()
  for row in @rows {
    by_name.get_or_insert(row.name, []).push(catalog.section_in(row.range))
  }

  by_name
    .map((name, sections) => (copy name, copy sections))
    .sorted_by(((name, _)) => unicode.lower(unicode.nfkd(name)))
}

// The subjects that have the most books in this section, from the most down. Ties are in shelf
// order.
pub fn Subjects.leading(self, section: Section) -> List<Text> {
  var counts = Map<Text, Int>()
  for row in @by_book[section.from..section.to] {
    if row is some(at) { counts.increment(@rows[at].name) }
  }

  ranked = counts.entry_list().sorted_by(entry => -entry.value)
  ranked.first_items(max_leading).map(entry => copy entry.key)
}
