// Which bay a loan goes back to, when it sorts between two of them.
import ./bay { Bay, first_books, stands_in }
import ./call_number { CallNumber }
import ./catalog { Book, Catalog, First, are_in_order, belongs }
import ./guess { share_guessed_name }

// What each bay will begin with once its loans are back.
pub fn firsts_with_loans(catalog: Catalog, bays: [Bay]) -> List<First> {
  proved require every bay in bays { catalog.has_first(bay.first) }
  proved require are_in_order(first_books(bays))

  claim result.size == bays.size and are_in_order(result)
  claim every at, bay in bays { result[at].collection == bay.first.collection }
  claim every book in catalog.books {
    every at in 0..bays.size {
      if belongs(book, result, at) { may_go_in(catalog, bays, at, book) }
    }
  }

  claim if not catalog.collections.are_listed {
    every book in catalog.books {
      every at in 1..bays.size {
        if stands_in(bays, at - 1, book) {
          belongs(book, result, at)
            == opens_with(catalog, bays[at - 1].first.number, bays[at].first.number, book)
        }
      }
    }
  }

  if catalog.collections.are_listed { return bays.map(bay => copy bay.first) }

  // From here on there's just one collection, so a book's bay depends on only two first books.
  prove every book in catalog.books { book.collection == 0 }
  prove every bay in bays { bay.first.collection == 0 }
  firsts = numbers_with_loans(catalog, bays.map(bay => copy bay.first.number))
    .map(number => First { number })
  prove every at, first in firsts {
    first.collection == 0 and first.number.key <= bays[at].first.number.key
  }

  prove every at in 1..bays.size {
    adds_only_loans(catalog, bays[at - 1].first.number, bays[at].first.number, firsts[at].number)
  }

  prove every at in 1..bays.size {
    adds_opening_loans(catalog, bays[at - 1].first.number, bays[at].first.number, firsts[at].number)
  }

  prove are_in_order(firsts)
  prove every book in catalog.books {
    every at in 0..bays.size {
      belongs(book, firsts, at)
        == ((at == 0 or firsts[at].number.key <= book.number.key)
          and (at == bays.size - 1 or book.number.key < firsts[at + 1].number.key))
    }
  }

  prove every book in catalog.books {
    every at in 0..bays.size {
      stands_in(bays, at, book)
        == ((at == 0 or bays[at].first.number.key <= book.number.key)
          and (at == bays.size - 1 or book.number.key < bays[at + 1].first.number.key))
    }
  }

  firsts
}

// A book that's on the shelves goes in the bay where it stands. So does a loan, unless collections
// are guessed and it's moved to the start of the next bay.
pub spec fn may_go_in(catalog: Catalog, bays: [Bay], at: Int, book: Book) -> Bool {
  stands_in(bays, at, book)
    or (not catalog.collections.are_listed and book.is_on_loan and stands_in(bays, at - 1, book))
}

fn numbers_with_loans(catalog: Catalog, shelved: [CallNumber]) -> List<CallNumber> {
  require every first in shelved { catalog.has(first) }
  require every at in 1..shelved.size { shelved[at - 1].key < shelved[at].key }

  claim result.size == shelved.size and every first in result { catalog.has(first) }
  claim every at in 0..result.size { result[at].key <= shelved[at].key }
  claim every at in 1..result.size {
    adds_only_loans(catalog, shelved[at - 1], shelved[at], result[at])
  }

  claim every at in 1..result.size {
    adds_opening_loans(catalog, shelved[at - 1], shelved[at], result[at])
  }

  var firsts = List<CallNumber>()
  for at, first in shelved {
    firsts.push(
      if at == 0 { copy first } else { first_with_loans(catalog, shelved[at - 1], first) }
    )
  }

  firsts
}

// A loan that sorts between two bays goes back to the earlier one, unless the later one opens its
// collection. Nobody would shelve FIC AARON after the 999s, just because it was out on the day when
// FIC ABBOTT was the first novel on the shelves.
fn first_with_loans(catalog: Catalog, previous: CallNumber, first: CallNumber) -> CallNumber {
  require previous.key < first.key and catalog.has(previous) and catalog.has(first)

  claim catalog.has(result) and result.key <= first.key
  claim adds_only_loans(catalog, previous, first, result)
  claim adds_opening_loans(catalog, previous, first, result)

  earlier = catalog.books[..catalog.count_before(first)]
  at = earlier.find_last_where(book => {
    not book.is_on_loan
      or book.number.key <= previous.key
      or not share_guessed_name(book.number.key, first.key)
  }) else return first

  staying = earlier[at].number

  // Only later books can open the collection, and only if this one is outside it.
  prove every book in catalog.books {
    if book.number.key < first.key and opens_with(catalog, previous, first, book) {
      staying.key < book.number.key and not share_guessed_name(staying.key, first.key)
    }
  }

  if share_guessed_name(staying.key, first.key) { return first }

  // So `staying` is the other collection's book that `opens_with` asks for.
  prove every book in catalog.books {
    if staying.key < book.number.key < first.key { opens_with(catalog, previous, first, book) }
  }

  opener = earlier[at..].first_where(book => staying.key < book.number.key) else return first
  opener.number
}

// Beginning a bay at `start` in place of `first` takes nothing but loans from the previous bay, and
// leaves that bay its first book.
spec fn adds_only_loans(
  catalog: Catalog,
  previous: CallNumber,
  first: CallNumber,
  start: CallNumber,
) -> Bool {
  previous.key < start.key and every book in catalog.books {
    if start.key <= book.number.key < first.key { book.is_on_loan }
  }
}

// Beginning a bay at `start` in place of `first` takes the loans that open its collection, and no
// other book.
spec fn adds_opening_loans(
  catalog: Catalog,
  previous: CallNumber,
  first: CallNumber,
  start: CallNumber,
) -> Bool {
  every book in catalog.books {
    if book.number.key < first.key {
      (start.key <= book.number.key) == opens_with(catalog, previous, first, book)
    }
  }
}

// Whether a book that sorts before `first` opens a collection along with it. The previous bay has
// an earlier book of another collection, and from there up to `first` there's nothing but loans of
// this one.
pub spec fn opens_with(
  catalog: Catalog,
  previous: CallNumber,
  first: CallNumber,
  book: Book,
) -> Bool {
  any other in catalog.books {
    previous.key <= other.number.key < book.number.key
      and not share_guessed_name(other.number.key, first.key)
      and every between in catalog.books {
        if other.number.key < between.number.key < first.key {
          between.is_on_loan and share_guessed_name(between.number.key, first.key)
        }
      }
  }
}
