// Which books go in each bay and each aisle.
import ./call_number { CallNumber }
import ./catalog { Book, Catalog, First, Section, Span, belongs, belongs_in_one_section }

// A bay as the staff describe it.
pub data Bay { aisle: Text, name: Text, first: CallNumber }

// The bays from `from_bay` up to `to_bay`, which follow one another in one aisle. An aisle has
// several stretches if the call numbers leave it and come back.
pub data Stretch { aisle: Text, from_bay: Size, to_bay: Size, section: Section }

// `sections[at]` is what `bays[at]` holds.
pub type Layout {
  pub readonly catalog: Catalog,
  pub readonly bays: List<Bay>,
  pub readonly sections: List<Section>,
  pub readonly stretches: List<Stretch>,
}
  claim @sections.size == @bays.size
  // The books that are counted and labeled for a range are the ones that it holds.
  claim every section in @sections { section.from < section.to and @catalog.agrees_with(section) }
  claim every stretch in @stretches { @catalog.agrees_with(stretch.section) }
  // No range is longer than it has to be, or reads backwards.
  claim every section in @sections { is_concise(section, @catalog) }
  claim every stretch in @stretches { is_concise(stretch.section, @catalog) }
  claim every book in @catalog.books { is_in_one(book, @sections) }
  claim every book in @catalog.books { is_in_one(book, @stretches.map(each => each.section)) }
  // The sign that has a book is on the aisle that has its bay.
  claim every book in @catalog.books {
    every at, section in @sections {
      every stretch in @stretches {
        if section.range.holds(book.number) and stretch.section.range.holds(book.number) {
          stretch.aisle == @bays[at].aisle
        }
      }
    }
  }
  claim covers_bays(@stretches, @bays)
  // A sign's range holds a book just when the sign lists that book's bay.
  claim every book in @catalog.books {
    every at, section in @sections {
      every stretch in @stretches {
        if section.range.holds(book.number) {
          stretch.section.range.holds(book.number) == (stretch.from_bay <= at < stretch.to_bay)
        }
      }
    }
  }

spec fn is_concise(section: Section, catalog: Catalog) -> Bool {
  catalog.is_shortest(section) and section.range.start.key <= section.range.end.key
}

// The stretches list each bay once, in order and under its own aisle, and a new one begins only
// where the aisle changes.
spec fn covers_bays(stretches: [Stretch], bays: [Bay]) -> Bool {
  stretches.size > 0
    and stretches[0].from_bay == 0
    and stretches[stretches.size - 1].to_bay == bays.size
    and (every at in 1..stretches.size {
      stretches[at - 1].to_bay == stretches[at].from_bay
        and stretches[at - 1].aisle != stretches[at].aisle
    })
    and every stretch in stretches {
      stretch.from_bay < stretch.to_bay <= bays.size
        and every at in stretch.from_bay..stretch.to_bay { bays[at].aisle == stretch.aisle }
    }
}

spec fn is_in_one(book: Book, sections: [Section]) -> Bool {
  (any section in sections { section.range.holds(book.number) }) and every a in 0..sections.size {
    every b in 0..a {
      not (sections[a].range.holds(book.number) and sections[b].range.holds(book.number))
    }
  }
}

pub fn Layout.of(take catalog: Catalog, take bays: List<Bay>) -> Layout {
  require bays.size > 0, every bay in bays { catalog.has(bay.first) }
  require every at in 1..bays.size { bays[at - 1].first.key < bays[at].first.key }

  claim result.catalog == old catalog and result.bays == old bays

  // A book that's on the shelves is in the range of the bay where it stands. So is a loan, unless
  // it's moved to the start of the next bay.
  claim every book in result.catalog.books {
    every at, section in result.sections {
      if section.range.holds(book.number) {
        belongs(book, result.bays.map(bay => First { number: bay.first }), at)
          or book.is_on_loan
            and belongs(book, result.bays.map(bay => First { number: bay.first }), at - 1)
      }
    }
  }

  // And a loan is moved just when that bay opens its collection.
  claim every book in result.catalog.books {
    every at in 1..result.bays.size {
      if belongs(book, result.bays.map(bay => First { number: bay.first }), at - 1) {
        result.sections[at].range.holds(book.number)
          == opens_with(result.catalog, result.bays[at - 1].first, result.bays[at].first, book)
      }
    }
  }

  firsts =
    firsts_with_loans(catalog, bays.map(bay => copy bay.first)).map(number => First { number })
  sections = catalog.divide(firsts)
  prove every book in catalog.books { is_in_one(book, sections) } by {
    belongs_in_one_section(book, firsts)
  }

  stretches = stretches_of(catalog, bays, firsts)
  Layout { catalog, bays, sections, stretches }
}

// The call number that each bay will begin with once its loans are back.
fn firsts_with_loans(catalog: Catalog, shelved: [CallNumber]) -> List<CallNumber> {
  require every first in shelved { catalog.has(first) }
  require every at in 1..shelved.size { shelved[at - 1].key < shelved[at].key }

  claim result.size == shelved.size and every first in result { catalog.has(first) }
  claim every at in 0..result.size { result[at].key <= shelved[at].key }
  claim every at in 1..result.size {
    adds_only_loans(catalog, shelved[at - 1], shelved[at], result[at])
  }

  claim every at in 1..result.size {
    adds_opening_loans(catalog, shelved[at - 1], shelved[at], result[at])
  }

  var firsts = List<CallNumber>()
  for at, first in shelved {
    firsts.push(
      if at == 0 { copy first } else { first_with_loans(catalog, shelved[at - 1], first) }
    )
  }

  firsts
}

// A loan that sorts between two bays goes back to the earlier one, unless the later one opens its
// collection. Nobody would shelve FIC AARON after the 999s, just because it was out on the day when
// FIC ABBOTT was the first novel on the shelves.
fn first_with_loans(catalog: Catalog, previous: CallNumber, first: CallNumber) -> CallNumber {
  require previous.key < first.key and catalog.has(previous) and catalog.has(first)

  claim catalog.has(result) and result.key <= first.key
  claim adds_only_loans(catalog, previous, first, result)
  claim adds_opening_loans(catalog, previous, first, result)

  earlier = catalog.books[..catalog.count_before(first)]
  at = earlier.find_last_where(book => {
    not book.is_on_loan
      or book.number.key <= previous.key
      or not book.number.shares_collection(first)
  }) else return first

  staying = earlier[at].number
  if staying.shares_collection(first) { return first }
  opener = earlier[at..].first_where(book => staying.key < book.number.key) else return first
  opener.number
}

// Beginning a bay at `start` in place of `first` takes nothing but loans from the previous bay, and
// leaves that bay its first book.
spec fn adds_only_loans(
  catalog: Catalog,
  previous: CallNumber,
  first: CallNumber,
  start: CallNumber,
) -> Bool {
  previous.key < start.key and every book in catalog.books {
    if start.key <= book.number.key < first.key { book.is_on_loan }
  }
}

// Beginning a bay at `start` in place of `first` takes the loans that open its collection, and no
// other book.
spec fn adds_opening_loans(
  catalog: Catalog,
  previous: CallNumber,
  first: CallNumber,
  start: CallNumber,
) -> Bool {
  every book in catalog.books {
    if book.number.key < first.key {
      (start.key <= book.number.key) == opens_with(catalog, previous, first, book)
    }
  }
}

// Whether a book that sorts before `first` opens a collection along with it. The previous bay has
// an earlier book of another collection, and from there up to `first` there's nothing but loans of
// this one.
pub spec fn opens_with(
  catalog: Catalog,
  previous: CallNumber,
  first: CallNumber,
  book: Book,
) -> Bool {
  any other in catalog.books {
    previous.key <= other.number.key < book.number.key
      and not other.number.shares_collection(first)
      and every between in catalog.books {
        if other.number.key < between.number.key < first.key {
          between.is_on_loan and between.number.shares_collection(first)
        }
      }
  }
}

// A stretch gets a range of its own, since it can often be shorter than its bays' ends are.
fn stretches_of(catalog: Catalog, bays: [Bay], firsts: [First]) -> List<Stretch> {
  require bays.size == firsts.size > 0, every first in firsts { catalog.has_first(first) }
  require every at in 1..firsts.size { firsts[at - 1].number.key < firsts[at].number.key }

  claim every stretch in result { catalog.agrees_with(stretch.section) }
  claim every stretch in result { is_concise(stretch.section, catalog) }
  claim every book in catalog.books { is_in_one(book, result.map(each => each.section)) }
  claim covers_bays(result, bays)
  claim every book in catalog.books {
    every at in 0..bays.size {
      every stretch in result {
        if belongs(book, firsts, at) {
          stretch.section.range.holds(book.number) == (stretch.from_bay <= at < stretch.to_bay)
        }
      }
    }
  }

  openers = stretch_openers(bays)
  stretch_firsts = openers.map(at => copy firsts[at])
  prove every i in 0..firsts.size {
    every j in i + 1..firsts.size { firsts[i].number.key < firsts[j].number.key }
  }

  sections = catalog.divide(stretch_firsts)
  prove every book in catalog.books { is_in_one(book, sections) } by {
    belongs_in_one_section(book, stretch_firsts)
  }

  stretches = List.filled_by(openers.size, at => Stretch {
    aisle: bays[openers[at]].aisle,
    from_bay: openers[at],
    to_bay: openers.get(at + 1) else bays.size,
    section: sections[at],
  })

  prove stretches.map(each => each.section) == sections

  // Both ranges are bounded by the bays' first books, which are in order.
  prove every book in catalog.books {
    every at in 0..bays.size {
      every index, stretch in stretches {
        if belongs(book, firsts, at) {
          belongs(book, stretch_firsts, index) == (stretch.from_bay <= at < stretch.to_bay)
        }
      }
    }
  }

  stretches
}

// The position of the first bay of each stretch.
fn stretch_openers(bays: [Bay]) -> List<Size> {
  require bays.size > 0

  claim result.size > 0 and result[0] == 0 and every opener in result { opener < bays.size }
  claim every at in 1..result.size {
    result[at - 1] < result[at] and bays[result[at - 1]].aisle != bays[result[at]].aisle
  }

  claim every at, opener in result {
    every bay in opener..(result.get(at + 1) else bays.size) {
      bays[bay].aisle == bays[opener].aisle
    }
  }

  var openers: List<Size> = [0]
  for next in 1..bays.size {
    if bays[next].aisle != bays[next - 1].aisle { openers.push(next) }
  }

  openers
}

// The first shelved book after a bay's first that's in another collection. It may well stand in
// some other bay, since collections needn't be shelved in alphabetical order.
pub fn Layout.stray_in(self, bay: Size) -> read Book? {
  require bay < @bays.size

  spec first = @bays[bay].first
  claim every book in @catalog.books {
    if @shelves_after_first(bay, book) and not book.number.shares_collection(first) {
      result is some(stray) and stray.number.key <= book.number.key
    }
  }

  claim if result is some(stray) {
    @shelves_after_first(bay, stray)
      and (not stray.number.shares_collection(first) or any book in @catalog.books {
        @shelves_after_first(bay, book) and not stray.number.shares_collection(book.number)
      })
  }

  (opener, section) = (@bays[bay].first, @sections[bay])
  books = @catalog.books[section.from..section.to]
  at = try books.find_where(book => not book.is_on_loan and opener.key < book.number.key)

  // A bare E shares a collection with both E SEUSS and SMITH, so the next book settles which it is.
  second = books[at].number
  books[at..].first_where(book => {
    not book.is_on_loan
      and not (book.number.shares_collection(opener) and book.number.shares_collection(second))
  })
}

spec fn Layout.shelves_after_first(self, bay: Int, book: Book) -> Bool {
  0 <= bay < @bays.size
    and not book.is_on_loan
    and @bays[bay].first.key < book.number.key
    and @sections[bay].range.holds(book.number)
}

// The aisles that have any of the books in these spans, in the same order as `aisles`.
pub fn Layout.aisles_with(self, wanted: [Span]) -> List<Text> {
  claim result.all_distinct(aisle => aisle)
  claim if every span in wanted { @catalog.spans(span.range, span.from, span.to) } {
    every aisle: Text {
      result.has(aisle) == any stretch in @stretches {
        stretch.aisle == aisle
          and any span in wanted { @catalog.has_book_in_both(span, stretch.section) }
      }
    }
  }

  found = @stretches.filter(stretch => wanted.any(span => @catalog.overlaps(span, stretch.section)))
  prove every stretch in found {
    any bay in @bays { bay.aisle == stretch.aisle }
  } by {
    prove @bays[stretch.from_bay].aisle == stretch.aisle
  }

  @aisles().filter(aisle => found.any(stretch => stretch.aisle == aisle))
}

// The aisles' names, in the order that the call numbers first reach them.
pub fn Layout.aisles(self) -> List<Text> {
  // Each aisle gets one sign.
  claim result.all_distinct(aisle => aisle)
  claim every aisle: Text {
    result.has(aisle) == any bay in @bays { bay.aisle == aisle }
  }

  Set.of(@bays.map(bay => copy bay.aisle)).keys()
}
