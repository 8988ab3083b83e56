// What the command prints in the terminal, for staff to check before they use any paper.
import unicode
import ./layout { Layout }

pub fn of_bays(layout: Layout) -> Text {
  var rows: List<List<Text>> = [["Aisle", "Bay", "Books", "Range"]]
  for at, bay in layout.bays {
    section = layout.sections[at]
    rows.push([bay.aisle, bay.name, section.size().with_commas(), "{section.range}"])
  }

  unicode.format_table(rows, [:left, :left, :right])
}
