// What the command prints in the terminal, for staff to check before they use any paper.
import unicode
import ./layout { Layout }
import ./sort_key { Scheme }
import ./status { UnknownStatuses }
import ./subjects { Subjects }

pub fn of_bays(layout: Layout, subjects: Subjects) -> Text {
  var rows: List<List<Text>> = [["Aisle", "Bay", "Books", "Range", "Leading subjects"]]
  for at, bay in layout.bays {
    section = layout.sections[at]
    leading = subjects.leading(layout.catalog, section).join(", ")
    rows.push([
      bay.aisle,
      bay.name,
      layout.catalog.size_of(section).with_commas(),
      "{section}",
      leading,
    ])
  }

  unicode.format_table(rows, [:left, :left, :right])
}

// What the files allow but can't confirm, so that someone should look at the shelves.
pub fn cautions(layout: Layout, scheme: Scheme, unknown: UnknownStatuses?) -> List<Text> {
  var found = List<Text>()
  (catalog, opening) = (layout.catalog, layout.bays[0])
  if not catalog.books.any(book => book.is_on_loan) {
    found.push("no book has a status of on loan, so they're all taken to be on the shelves")
  }

  if unknown is some(statuses) {
    found.push(
      "{statuses.books.with_noun("book is", "books are")} taken to be on the shelves "
        + "with a status that isn't known, such as {statuses.first}"
    )
  }

  earlier = catalog.books[..catalog.count_before(opening.first)]
  if earlier.first_where(book => not book.is_on_loan) is some(stray) {
    found.push(
      "{stray.number.text} sorts before the first bay's first book and isn't marked as on loan, "
        + "so that bay's range reaches back to it"
    )
  }

  for bay in layout.bays[1..] {
    shelved = catalog.copies_of(bay.first).count(book => not book.is_on_loan)
    if shelved > 1 {
      found.push(
        "check that all {shelved.with_commas()} shelved books marked {bay.first.text} "
          + "are in aisle {bay.aisle}, bay {bay.name}"
      )
    }
  }

  // A Library of Congress number's first word is usually its class, and not a collection.
  if scheme == :dewey {
    for at, bay in layout.bays {
      stray = layout.stray_in(at) else continue
      found.push(
        "check that {stray.number.text} is in aisle {bay.aisle}, bay {bay.name}, "
          + "or else add a row that begins with it"
      )
    }
  }

  found
}
