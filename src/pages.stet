// The pages that staff open in a browser and print.
import markup
import ./catalog { Catalog }
import ./layout { Layout, Stretch }
import ./subjects { Subjects }

const style: Html = embed "style.html"

// One sheet for each aisle.
pub fn signs(layout: Layout, subjects: Subjects) -> Html {
  var sheets = List<Html>()
  for aisle in layout.aisles() {
    stretches = layout.stretches.filter(stretch => stretch.aisle == aisle)
    panels = stretches.map(stretch => sign_panel(layout, subjects, stretch))
    sheets.push("<section class='sign'>\n<h1>Aisle {aisle}</h1>\n{panels}{help()}</section>\n")
  }

  page("Aisle signs", sheets)
}

fn sign_panel(layout: Layout, subjects: Subjects, stretch: Stretch) -> Html {
  var bays = List<Html>()
  for at in stretch.from_bay..stretch.to_bay {
    bay_range = "{layout.sections[at]}"
    bays.push("<li>Bay {layout.bays[at].name}: <span class='range'>{bay_range}</span></li>\n")
  }

  range = "{stretch.section}"
  """
    <div class='stretch'>
    <p class='range {lettering(range.char_count())}'>{range}</p>
    <p class='subjects'>{subjects.leading(layout.catalog, stretch.section).join(" · ")}</p>
    <ul class='bays'>
    {bays}</ul>
    </div>

    """
}

// The largest letters in which a range fits across the sheet. A very long one wraps.
table lettering(characters: Int) -> Str {
  0..=12  => "large"
  13..=18 => "medium"
  else    => "small"
}

// The desk's two lists: from a call number to its bay, and from a subject to its aisles.
pub fn finder(layout: Layout, subjects: Subjects) -> Html {
  var bay_rows = List<Html>()
  for at, bay in layout.bays {
    section = layout.sections[at]
    leading = subjects.leading(layout.catalog, section).join(" · ")
    place: Html = "<td>{bay.aisle}</td><td>{bay.name}</td>"
    bay_rows.push("<tr><td class='range'>{section.text()}</td>{place}<td>{leading}</td></tr>\n")
  }

  var subject_rows = List<Html>()
  for (name, spans) in subjects.index(layout.catalog) {
    aisles = layout.aisles_with(spans)
    if aisles.is_empty() { continue }
    subject_rows.push("<tr><td>{name}</td><td>{aisles.join(", ")}</td></tr>\n")
  }

  body: Html = """
    <main class='finder'>
    <h1>Desk finder</h1>
    {help()}<h2>By call number</h2>
    <table>
    <thead><tr><th>Call numbers</th><th>Aisle</th><th>Bay</th><th>Leading subjects</th></tr></thead>
    {bay_rows}</table>
    <h2>By subject</h2>
    <table>
    <thead><tr><th>Subject</th><th>Aisles</th></tr></thead>
    {subject_rows}</table>
    </main>

    """
  page("Desk finder", [body])
}

// One label to cut out for each bay. It gives the first and last call numbers in full.
pub fn cart_labels(layout: Layout) -> Html {
  var labels = List<Html>()
  for at, bay in layout.bays {
    section = layout.sections[at]
    loans = layout.catalog.loans_in(section)
    room = if loans == 0 { "" } else { ", leave room for {loans.with_commas()} on loan" }
    labels.push("""
      <section class='label'>
      <h2>Aisle {bay.aisle}, bay {bay.name}</h2>
      <p class='range'>{section.text()}</p>
      <p>First: {with_copies(layout.catalog, section.from)}</p>
      <p>Last: {with_copies(layout.catalog, section.to - 1)}</p>
      <p>{layout.catalog.size_of(section).with_noun("book", "books")}{room}</p>
      </section>

      """)
  }

  page("Shelving cart labels", labels)
}

// No range can separate books with one call number, so the shelver has to keep them in one bay.
fn with_copies(catalog: Catalog, at: Int) -> Text {
  number = catalog.books[at].number
  copies = catalog.copies_of(number).size
  if copies == 1 { number.text } else { "{number.text} (all {copies.with_commas()})" }
}

fn help() -> Html {
  advice = "A range includes all that begins with its last call number, unless it says “exactly”."
  caveat = "But class and volume numbers are read whole, so 92 doesn’t include 920."
  "<p class='help'>{advice} {caveat}</p>\n"
}

fn page(title: Str, body: [Html]) -> Html {
  """
    <!doctype html>
    <html lang='en'>
    <head>
    <meta charset='utf-8'>
    <title>{title}</title>
    {style}</head>
    <body>
    {body}</body>
    </html>

    """
}
