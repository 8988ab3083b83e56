// What the catalog's status column says of where a book is.

pub type Status = on_loan | on_shelf | unknown

// The books whose status isn't known, and the first such status as the file writes it.
pub data UnknownStatuses { books: Int, first: Text }

pub fn Status.read(written: Str) -> Status {
  spaced = written.lower_ascii().replace("-", " ").replace("_", " ")
  match spaced.words().list() {
    ["on", "loan"] | ["loan"] | ["checked", "out"] | ["out"] => :on_loan
    ["overdue"] | ["in", "transit"] | ["due", ..] => :on_loan
    [] | ["on", "shelf"] | ["available"] | ["in"] | ["checked", "in"] => :on_shelf
    else => :unknown
  }
}
