// Reads the rows of a CSV file that staff have typed or exported, and gathers its mistakes.
import csv
import unicode

pub data Mistake { line: Int, message: Text }

// All that's wrong with one file, so that it can be mended in one go.
pub data Mistakes { list: List<Mistake> }

// What a row's handler fails with.
pub data BadRow { message: Text }

// The headings that a file has to have, and those that it may. All others are ignored.
pub data Columns { required: List<Text>, optional: List<Text> = [] }

pub type Row { pub readonly line: Int, names: [Text], cells: [Text] }

const separators: List<csv.Separator> = [',', ';', '\t', '|']

// The cell without extra spaces, or none if the file doesn't have this column.
pub fn Row.optional_cell(self, column: Str) -> Text? {
  unicode.words(@cells[try @names.find_where(name => name == column)]).join(" ")
}

pub fn Row.cell(self, column: Str) -> Text {
  @optional_cell(column) else panic("{column} is a required column")
}

pub fn Row.required_cell(self, column: Str) -> Text {
  cell = @cell(column)
  if cell.is_empty() { fail BadRow { message: "{column} is empty" } }
  cell
}

// A file's bytes as text. Only the first bad byte is reported, since saving again mends them all.
pub fn text_of(bytes: [u8]) -> Str {
  if bytes.utf8() is some(text) { return text }
  at = bytes.find_invalid_utf8() else panic("what isn't UTF-8 has a bad byte")
  line = bytes[..at].count(byte => byte == '\n') + 1
  fail Mistakes {
    list: [Mistake { line, message: "this line isn't UTF-8; save the file as UTF-8" }],
  }
}

// Blank rows are skipped. The first of the others has the headings, and the rest are passed on.
// There has to be at least one.
pub fn each_row(text: Str, columns: Columns, handle: fn(Row) fails BadRow) {
  var mistakes = List<Mistake>(), has_rows = false
  {
    var reader = csv.reader(text, separator_of(text, columns))
    (line, names) = read_headings(edit reader)
    check_headings(names, columns, line)
    while next_row(edit reader) {
      has_rows = true
      if reader.row.size != names.size {
        mistakes.push(malformed(reader.line, :wrong_cell_count))
        continue
      }

      handle(Row { line: reader.line, names, cells: reader.row }) catch bad {
        mistakes.push(Mistake { line: reader.line, message: bad.message })
      }
    }

    if not has_rows {
      mistakes.push(Mistake { line, message: "no rows follow the headings" })
    }
  } catch csv.ParseError(error) {
    mistakes.push(malformed(error.line, error.kind))
  }

  if not mistakes.is_empty() { fail Mistakes { list: mistakes } }
}

// The separator that brings out the required headings. If none does, a guess serves to say which
// are missing.
fn separator_of(text: Str, columns: Columns) -> csv.Separator {
  var fallback: csv.Separator? = none
  for separator in separators {
    var reader = csv.reader(text, separator)
    (_, names) = read_headings(edit reader) catch _ { continue }
    if not columns.required.all(column => names.has(column)) { continue }

    // Tabs around a lone heading are trimmed like spaces, so a later separator may split it.
    if names.size > 1 { return separator }
    fallback = fallback else separator
  }

  fallback else csv.guess_separator(text)
}

// The line that the headings are on, and their names.
fn read_headings(edit reader: csv.Reader) -> (Int, List<Text>) {
  if not next_row(edit reader) { return (1, []) }
  (reader.line, reader.row.map(name => unicode.words(name).join("_").lower_ascii()))
}

fn check_headings(names: [Text], columns: Columns, line: Int) {
  var list = columns.required
    .filter(column => not names.has(column))
    .map(column => Mistake { line, message: "no column is headed {column}" })
  used = columns.required + columns.optional
  if used.any(column => names.count(name => name == column) > 1) {
    list.push(malformed(line, :duplicate_column))
  }

  if not list.is_empty() { fail Mistakes { list } }
}

fn next_row(edit reader: csv.Reader) -> Bool {
  while reader.next() {
    if reader.row.any(cell => not unicode.trim(cell).is_empty()) { return true }
  }

  false
}

fn malformed(line: Int, kind: csv.ErrorKind) -> Mistake {
  Mistake { line, message: "{kind.message()}" }
}
