// What the command prints in the terminal, for staff to check before they use any paper.
import unicode
import ./layout { Layout }
import ./subjects { Subjects }

pub fn of_bays(layout: Layout, subjects: Subjects) -> Text {
  var rows: List<List<Text>> = [["Aisle", "Bay", "Books", "Range", "Leading subjects"]]
  for at, bay in layout.bays {
    section = layout.sections[at]
    leading = subjects.leading(section).join(", ")
    rows.push([bay.aisle, bay.name, section.size().with_commas(), "{section.range}", leading])
  }

  unicode.format_table(rows, [:left, :left, :right])
}
