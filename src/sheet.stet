// Reads the rows of a CSV file that staff have typed or exported, and gathers its mistakes.
import csv
import unicode

pub data Mistake { line: Int, message: Text }

// All that's wrong with one file, so that it can be mended in one go.
pub data Mistakes { list: List<Mistake> }

// What a row's handler fails with.
pub data BadRow { message: Text }

pub type Row { names: [Text], cells: [Text] }

// The cell without extra spaces, or "" if the file doesn't have this column.
pub fn Row.cell(self, column: Str) -> Text {
  at = @names.find_where(name => name == column) else return ""
  unicode.words(@cells[at]).join(" ")
}

pub fn Row.required_cell(self, column: Str) -> Text {
  cell = @cell(column)
  if cell.is_empty() { fail BadRow { message: "{column} is empty" } }
  cell
}

// Passes on each row that isn't blank. The first line has to name all of `columns`, and some row
// has to follow it.
pub fn each_row(text: Str, columns: [Str], handle: fn(Row) fails BadRow) {
  var mistakes = List<Mistake>(), has_rows = false
  {
    var reader = open(text, columns)
    while reader.next() {
      if reader.row.all(cell => unicode.trim(cell).is_empty()) { continue }
      has_rows = true
      handle(Row { names: reader.names, cells: reader.row }) catch bad {
        mistakes.push(Mistake { line: reader.line, message: bad.message })
      }
    }

    if not has_rows {
      mistakes.push(Mistake { line: 1, message: "no rows follow the headings" })
    }
  } catch csv.ParseError(error) {
    mistakes.push(Mistake { line: error.line, message: "{error.kind.message()}" })
  }

  if not mistakes.is_empty() { fail Mistakes { list: mistakes } }
}

fn open(text: Str, columns: [Str]) -> csv.Reader {
  var reader = csv.named_reader(text, csv.guess_separator(text.cut('\n').0))
  reader.rename_columns(name => unicode.words(name).join("_").lower_ascii())
  missing = columns.filter(column => not reader.names.any(name => name == column))
  if missing.is_empty() { return reader }
  fail Mistakes {
    list: missing.map(column => Mistake { line: 1, message: "no column is headed {column}" }),
  }
}
