// The pages that staff open in a browser and print.
import markup
import ./layout { Layout, Stretch }
import ./subjects { Subjects }

const style: Html = embed "style.html"

// One sheet for each aisle.
pub fn signs(layout: Layout, subjects: Subjects) -> Html {
  var sheets = List<Html>()
  for aisle in layout.aisles() {
    stretches = layout.stretches.filter(stretch => stretch.aisle == aisle)
    panels = stretches.map(stretch => sign_panel(layout, subjects, stretch))
    sheets.push("<section class='sign'>\n<h1>Aisle {aisle}</h1>\n{panels}{help()}</section>\n")
  }

  page("Aisle signs", sheets)
}

fn sign_panel(layout: Layout, subjects: Subjects, stretch: Stretch) -> Html {
  var bays = List<Html>()
  for at in stretch.from_bay..stretch.to_bay {
    bay_range = "{layout.sections[at].range}"
    bays.push("<li>Bay {layout.bays[at].name}: <span class='range'>{bay_range}</span></li>\n")
  }

  range = "{stretch.section.range}"
  """
    <div class='stretch'>
    <p class='range {lettering(range.char_count())}'>{range}</p>
    <p class='subjects'>{subjects.leading(stretch.section).join(" · ")}</p>
    <ul class='bays'>
    {bays}</ul>
    </div>

    """
}

// The largest letters in which a range fits across the sheet. A very long one wraps.
table lettering(characters: Int) -> Str {
  0..=12  => "large"
  13..=18 => "medium"
  else    => "small"
}

fn help() -> Html {
  """
    <p class='help'>A range includes all the call numbers that begin with its last one, unless it
    says “exactly”.</p>

    """
}

fn page(title: Str, body: [Html]) -> Html {
  """
    <!doctype html>
    <html lang='en'>
    <head>
    <meta charset='utf-8'>
    <title>{title}</title>
    {style}</head>
    <body>
    {body}</body>
    </html>

    """
}
