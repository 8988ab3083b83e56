// The pages that staff open in a browser and print.
import markup
import ./catalog { Catalog, Section }
import ./desk_finder { aisles_for }
import ./layout { Layout, Stretch }
import ./subjects { Subjects }

const style: Html = embed "style.html"
const collection_style: Html = embed "collection_style.html"

// One sheet for each aisle, or for each stretch if collections are listed.
pub fn signs(layout: Layout, subjects: Subjects) -> Html {
  var sheets = List<Html>()
  for aisle in layout.aisles {
    stretches = layout.stretches.filter(stretch => stretch.aisle == aisle)
    if layout.catalog.collections.are_listed {
      for stretch in stretches.chunks(1) { sheets.push(sign(layout, subjects, stretch)) }
    } else {
      sheets.push(sign(layout, subjects, stretches))
    }
  }

  page("Aisle signs", layout, sheets)
}

// The stretches are all of one aisle and one collection.
fn sign(layout: Layout, subjects: Subjects, stretches: [Stretch]) -> Html {
  name = collection_line(layout.catalog, stretches[0].section)
  panels = stretches.map(stretch => sign_panel(layout, subjects, stretch))

  // A stretch has all the exceptions of its bays.
  advice = help(stretches.any(stretch => stretch.section.has_exceptions()))
  "<section class='sign'>\n<h1>Aisle {stretches[0].aisle}</h1>\n{name}{panels}{advice}</section>\n"
}

fn collection_line(catalog: Catalog, section: Section) -> Html {
  name = catalog.collections.name_of(section.collection) else return ""
  "<p class='collection'>{name}</p>\n"
}

fn sign_panel(layout: Layout, subjects: Subjects, stretch: Stretch) -> Html {
  var bays = List<Html>()
  for at in stretch.from_bay..stretch.to_bay {
    if not stretch.lists(layout.bays, at) { continue }
    bay_range = "{layout.lettered(layout.sections[at])}"
    bays.push("<li>Bay {layout.bays[at].name}: <span class='range'>{bay_range}</span></li>\n")
  }

  range = "{layout.lettered(stretch.section)}"
  """
    <div class='stretch'>
    <p class='range {lettering(range.char_count())}'>{range}</p>
    <p class='subjects'>{subjects.leading(layout.catalog, stretch.section).join(" · ")}</p>
    <ul class='bays'>
    {bays}</ul>
    </div>

    """
}

// The largest letters in which a range fits across the sheet. A very long one wraps.
table lettering(characters: Int) -> Str {
  0..=12  => "large"
  13..=18 => "medium"
  else    => "small"
}

// The desk's two lists: from a call number to its bay, and from a subject to its aisles.
pub fn finder(layout: Layout, subjects: Subjects) -> Html {
  collections = layout.catalog.collections
  bay_rows = List.filled_by(collections.rows.size, at => finder_rows(layout, subjects, at))
  advice = help(layout.sections.any(section => section.has_exceptions()))
  var subject_rows = List<Html>()
  for (name, ranges) in subjects.index() {
    aisles = aisles_for(ranges, layout, subjects)
    if aisles.is_empty() { continue }
    subject_rows.push("<tr><td>{name}</td><td>{aisles.join(", ")}</td></tr>\n")
  }

  body: Html = """
    <main class='finder'>
    <h1>Desk finder</h1>
    {advice}<h2>By call number</h2>
    <table>
    <thead><tr><th>Call numbers</th><th>Aisle</th><th>Bay</th><th>Leading subjects</th></tr></thead>
    {bay_rows}</table>
    <h2>By subject</h2>
    <table>
    <thead><tr><th>Subject</th><th>Aisles</th></tr></thead>
    {subject_rows}</table>
    </main>

    """
  page("Desk finder", layout, [body])
}

// A collection's bays, under its name. One with no books has no bays, and is left out.
fn finder_rows(layout: Layout, subjects: Subjects, collection: Size) -> Html {
  var rows = List<Html>()
  for at, bay in layout.bays {
    if bay.first.collection != collection { continue }
    if rows.is_empty() and layout.catalog.collections.name_of(collection) is some(name) {
      rows.push("<tr class='collection'><th colspan='4'>{name}</th></tr>\n")
    }

    section = layout.sections[at]
    range = "{layout.lettered(section)}"
    leading = subjects.leading(layout.catalog, section).join(" · ")
    place: Html = "<td>{bay.aisle}</td><td>{bay.name}</td>"
    rows.push("<tr><td class='range'>{range}</td>{place}<td>{leading}</td></tr>\n")
  }

  "{rows}"
}

// One label to cut out for each bay. It gives the first and last call numbers in full.
pub fn cart_labels(layout: Layout) -> Html {
  var labels = List<Html>()
  for at, bay in layout.bays {
    section = layout.sections[at]
    range = "{layout.lettered(section)}"
    loans = layout.catalog.loans_in(section)
    room = if loans == 0 { "" } else { ", leave room for {loans.with_commas()} on loan" }
    labels.push("""
      <section class='label'>
      <h2>Aisle {bay.aisle}, bay {bay.name}</h2>
      {collection_line(layout.catalog, section)}<p class='range'>{range}</p>
      <p>First: {with_copies(layout.catalog, section.from)}</p>
      <p>Last: {with_copies(layout.catalog, section.to - 1)}</p>
      <p>{layout.catalog.size_of(section).with_noun("book", "books")}{room}</p>
      </section>

      """)
  }

  page("Shelving cart labels", layout, labels)
}

// No range can separate books with one call number, so the shelver has to keep them in one bay.
fn with_copies(catalog: Catalog, at: Int) -> Text {
  number = catalog.books[at].number
  copies = catalog.copies_of(number).size
  if copies == 1 { number.text } else { "{number.text} (all {copies.with_commas()})" }
}

fn help(has_exceptions: Bool) -> Html {
  advice = "A range includes all that begins with its last call number, unless it says “exactly”."
  caveat = "But class and volume numbers are read whole, so 92 doesn’t include 920."
  if not has_exceptions { return "<p class='help'>{advice} {caveat}</p>\n" }
  exception = "Call numbers that begin with a prefix after “except” are shelved with their own "
    + "collection. A prefix is read whole, so B doesn’t include BRONTE, and 92 doesn’t include 92.5."
  "<p class='help'>{advice} {caveat} {exception}</p>\n"
}

fn page(title: Str, layout: Layout, body: [Html]) -> Html {
  more_style: Html = if layout.catalog.collections.are_listed { collection_style } else { "" }
  """
    <!doctype html>
    <html lang='en'>
    <head>
    <meta charset='utf-8'>
    <title>{title}</title>
    {style}{more_style}</head>
    <body>
    {body}</body>
    </html>

    """
}
