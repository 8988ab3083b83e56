// Finds where a bay runs into other collections, going by their guessed names.
import ./call_number { CallNumber }
import ./catalog { Book }
import ./guess { guessed_name, guessed_name_beside, share_guessed_name }
import ./layout { Layout }

// The shelved books after a bay's first that are in other collections. They may well stand in some
// other bay, since collections needn't be shelved in alphabetical order.
pub type Strays =
  | of_one_collection(first: CallNumber)
  | of_several(first: CallNumber, last: CallNumber)

// Whether staff who do what the note says will find out where this book's collection stands.
spec fn Strays.cover(self, book: CallNumber) -> Bool {
  match self {
    :of_one_collection(first) =>
      first.key <= book.key and guessed_name(first.key) == guessed_name(book.key)
    :of_several(first, last) => first.key <= book.key <= last.key
  }
}

pub fn strays_in(layout: Layout, bay: Size) -> Strays? {
  require bay < layout.bays.size

  claim every book in layout.catalog.books {
    if is_stray(layout, bay, book) { result is some(strays) and strays.cover(book.number) }
  }

  // `is_stray` lets the second book settle the bay's name. However that's settled, it mustn't hide
  // a book that has no name in common with the first.
  claim every book in layout.catalog.books {
    if shelves_after_first(layout, bay, book)
        and not share_guessed_name(book.number.key, layout.bays[bay].first.number.key) {
      result is some(strays) and strays.cover(book.number)
    }
  }

  claim match result {
    none => true
    some(:of_one_collection(first)) => has_stray(layout, bay, first)
    some(:of_several(first, last)) => has_stray(layout, bay, first)
      and has_stray(layout, bay, last)
      and any book in layout.catalog.books {
        is_stray(layout, bay, book) and guessed_name(book.number.key) != guessed_name(first.key)
      }
  }

  (opener, section) = (layout.bays[bay].first.number, layout.sections[bay])
  held = layout.catalog.books[section.from..section.to]
  books = held[try held.find_where(book => not book.is_on_loan and opener.key < book.number.key)..]

  prove every book in layout.catalog.books {
    if shelves_after_first(layout, bay, book) { books.has(book) }
  }

  prove every book in books {
    layout.catalog.books.has(book) and (book.is_on_loan or shelves_after_first(layout, bay, book))
  }

  prove is_second_in(layout, bay, books[0])

  own = guessed_name_beside(opener.key, books[0].number.key)
  prove own == own_name(layout, bay)
  first = (try books.first_where(book => is_shelved_outside(book, [own]))).number
  other = guessed_name(first.key)
  if not books.any(book => is_shelved_outside(book, [own, other])) {
    return :of_one_collection(first)
  }

  last = books.last_where(book => is_shelved_outside(book, [own])) else panic("there's a first")
  :of_several(first, last.number)
}

// Whether a book is on the shelves, and its guessed name is none of these.
fn is_shelved_outside(book: Book, names: [[u8]]) -> Bool {
  not book.is_on_loan and not names.has(guessed_name(book.number.key))
}

spec fn has_stray(layout: Layout, bay: Size, number: CallNumber) -> Bool {
  any book in layout.catalog.books { book.number == number and is_stray(layout, bay, book) }
}

spec fn is_stray(layout: Layout, bay: Size, book: Book) -> Bool {
  shelves_after_first(layout, bay, book) and guessed_name(book.number.key) != own_name(layout, bay)
}

// A bay goes by its first book's guessed name, unless that book is marked with just the next one's.
spec fn own_name(layout: Layout, bay: Size) -> [u8] {
  if bay >= layout.bays.size { return [] }
  first = layout.bays[bay].first.number.key
  is_name = any next in layout.catalog.books {
    is_second_in(layout, bay, next) and guessed_name(next.number.key) == first
  }

  if is_name { first } else { guessed_name(first) }
}

spec fn is_second_in(layout: Layout, bay: Int, next: Book) -> Bool {
  shelves_after_first(layout, bay, next) and every book in layout.catalog.books {
    if shelves_after_first(layout, bay, book) { next.number.key <= book.number.key }
  }
}

spec fn shelves_after_first(layout: Layout, bay: Int, book: Book) -> Bool {
  0 <= bay < layout.bays.size
    and not book.is_on_loan
    and layout.bays[bay].first.number.key < book.number.key
    and layout.sections[bay].range.holds(book.number)
}
