// The bays as staff list them, before any books are laid out.
import ./catalog { Book, Catalog, First, are_in_order, belongs }

// `first` is the first book on its shelves. A bay that's shared is listed once for each collection.
pub data Bay { aisle: Text, name: Text, first: First }

pub spec fn first_books(bays: [Bay]) -> [First] { bays.map(bay => bay.first) }

// The position of the last bay before this one that has the same collection.
pub fn bay_before(bays: [Bay], at: Size) -> Size? {
  bays[..at].find_last_where(bay => bay.first.collection == bays[at].first.collection)
}

pub fn are_listed_in_order(bays: [Bay]) -> Bool {
  claim result == are_in_order(first_books(bays))

  for at, bay in bays {
    if bay_before(bays, at) is some(previous)
        and bay.first.number.key <= bays[previous].first.number.key {
      return false
    }
  }

  true
}

// The collections that have books, but nowhere to put them.
pub fn collections_without_bays(catalog: Catalog, bays: [Bay]) -> List<Size> {
  claim every book in catalog.books {
    result.has(book.collection) == every bay in bays { bay.first.collection != book.collection }
  }

  claim every collection in result {
    any book in catalog.books { book.collection == collection }
  }

  catalog.collections_in(0, catalog.books.size)
    .filter(collection => not bays.any(bay => bay.first.collection == collection))
}

// Whether a book sorts into this bay, going by the first books on the shelves.
pub spec fn stands_in(bays: [Bay], at: Int, book: Book) -> Bool {
  belongs(book, first_books(bays), at)
}
