// What the command prints in the terminal, for staff to check before they use any paper.
import unicode
import ./bay { Bay, bay_before }
import ./filing { Scheme }
import ./layout { Layout }
import ./status { UnknownStatuses }
import ./strays { Strays, strays_in }
import ./subjects { Subjects }

pub fn of_bays(layout: Layout, subjects: Subjects) -> Text {
  var rows: List<List<Text>> = [
    ["Aisle", "Bay", "Collection", "Books", "Range", "Leading subjects"],
  ]
  for at, bay in layout.bays {
    section = layout.sections[at]
    leading = subjects.leading(layout.catalog, section).join(", ")
    rows.push([
      bay.aisle,
      bay.name,
      layout.catalog.collections.rows[bay.first.collection].name,
      layout.catalog.size_of(section).with_commas(),
      "{layout.lettered(section)}",
      leading,
    ])
  }

  if layout.catalog.collections.are_listed {
    return unicode.format_table(rows, [:left, :left, :left, :right])
  }

  for edit row in rows { _ = row.remove(2) }
  unicode.format_table(rows, [:left, :left, :right])
}

// What the files allow but can't confirm, so that someone should look at the shelves.
pub fn cautions(layout: Layout, scheme: Scheme, unknown: UnknownStatuses?) -> List<Text> {
  var found = List<Text>()
  catalog = layout.catalog
  if not catalog.books.any(book => book.is_on_loan) {
    found.push("no book has a status of on loan, so they're all taken to be on the shelves")
  }

  if unknown is some(statuses) {
    found.push(
      "{statuses.books.with_noun("book is", "books are")} taken to be on the shelves "
        + "with a status that isn't known, such as {statuses.first}"
    )
  }

  for at, bay in layout.bays {
    if bay_before(layout.bays, at) is not none { continue }
    earlier = catalog.books[layout.sections[at].from..catalog.count_before(bay.first.number)]
    stray = earlier.first_where(
      book => not book.is_on_loan and book.collection == bay.first.collection
    ) else continue
    found.push(
      "{stray.number.text} sorts before the first bay's first book and isn't marked as on loan, "
        + "so that bay's range reaches back to it{whereabouts(layout, bay)}"
    )
  }

  for at, bay in layout.bays {
    if bay_before(layout.bays, at) is none { continue }
    shelved = catalog.copies_of(bay.first.number).count(book => not book.is_on_loan)
    if shelved > 1 {
      found.push(
        "check that all {shelved.with_commas()} shelved books marked {bay.first.number.text} "
          + "are in aisle {bay.aisle}, bay {bay.name}"
      )
    }
  }

  // A Library of Congress number's first word is usually its class, and not a collection.
  if scheme == :dewey and not catalog.collections.are_listed {
    for at, bay in layout.bays {
      if strays_in(layout, at) is some(strays) { found.push(note_on(strays, bay)) }
    }
  }

  found
}

fn note_on(strays: Strays, bay: Bay) -> Text {
  place = "aisle {bay.aisle}, bay {bay.name}"
  match strays {
    :of_one_collection(first) =>
      "check that {first.text} is in {place}, or else add a row that begins with it"
    :of_several(first, last) => "check that every book from {first.text} to {last.text} "
      + "is in {place}, or else add a row for each collection that isn't"
  }
}

// Each listed collection has a first bay, so a note has to say which it means.
fn whereabouts(layout: Layout, bay: Bay) -> Text {
  name = layout.catalog.collections.name_of(bay.first.collection) else return ""
  " ({name}, aisle {bay.aisle}, bay {bay.name})"
}
