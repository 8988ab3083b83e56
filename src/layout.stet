// Which books go in each bay and each aisle.
import ./bay { Bay, are_listed_in_order, bay_before, collections_without_bays, stands_in }
import ./call_number { CallNumber }
import ./catalog { Book, Catalog, First, Section, are_in_order, belongs, belongs_in_one_section }
import ./loans { firsts_with_loans, may_go_in, opens_with }

// One collection's bays from `from_bay` up to `to_bay`, which are all in one aisle. A collection
// has several stretches in an aisle if it leaves and comes back.
pub data Stretch { aisle: Text, from_bay: Size, to_bay: Size, section: Section }

pub fn Stretch.lists(self, bays: [Bay], at: Int) -> Bool {
  @from_bay <= at < @to_bay and bays.get(at)?.first.collection == @section.collection
}

// `sections[at]` is what `bays[at]` holds. `aisles` is in the order that the bays first reach them.
pub type Layout {
  pub readonly catalog: Catalog,
  pub readonly bays: List<Bay>,
  pub readonly sections: List<Section>,
  pub readonly stretches: List<Stretch>,
  pub readonly aisles: List<Text>,
  uses_capitals: Bool,
}
  claim @sections.size == @bays.size
  claim are_aisles_of(@aisles, @bays)
  // The books that are counted and labeled for a range are the ones that it holds.
  claim every section in @sections { section.from < section.to and @catalog.agrees_with(section) }
  claim every stretch in @stretches { @catalog.agrees_with(stretch.section) }
  // No range is longer than it has to be, or reads backwards.
  claim every section in @sections { is_concise(section, @catalog) }
  claim every stretch in @stretches { is_concise(stretch.section, @catalog) }
  claim every book in @catalog.books { is_in_one(book, @sections) }
  claim every book in @catalog.books { is_in_one(book, @stretches.map(each => each.section)) }
  // The sign that has a book is on the aisle that has its bay.
  claim every book in @catalog.books {
    every at, section in @sections {
      every stretch in @stretches {
        if section.holds(book.number) and stretch.section.holds(book.number) {
          stretch.aisle == @bays[at].aisle
        }
      }
    }
  }
  // A book is only signed to a bay whose first book is in its own collection.
  claim every book in @catalog.books {
    every at, section in @sections {
      if section.holds(book.number) {
        @bays[at].first.collection == book.collection
          and @catalog.collections.takes(book.collection, @bays[at].first.number)
      }
    }
  }
  claim covers_bays(@stretches, @bays)
  // A sign's range holds a book just when the sign lists that book's bay.
  claim every book in @catalog.books {
    every at, section in @sections {
      every stretch in @stretches {
        if section.holds(book.number) {
          stretch.section.holds(book.number) == stretch.lists(@bays, at)
        }
      }
    }
  }

spec fn is_concise(section: Section, catalog: Catalog) -> Bool {
  catalog.is_shortest(section) and section.range.start.key <= section.range.end.key
}

// The stretches list each bay once, and are in the order of their first bays.
spec fn covers_bays(stretches: [Stretch], bays: [Bay]) -> Bool {
  (every stretch in stretches { is_whole_run(stretch, bays) })
    and (every at in 0..bays.size {
      any stretch in stretches { stretch.lists(bays, at) }
    })
    and every later in 0..stretches.size {
      every earlier in 0..later { comes_before(stretches[earlier], stretches[later]) }
    }
}

// A stretch lists bays under their own aisle, and ends only where its collection changes aisles.
spec fn is_whole_run(stretch: Stretch, bays: [Bay]) -> Bool {
  stretch.to_bay <= bays.size
    and stretch.lists(bays, stretch.from_bay)
    and (every at in 0..bays.size {
      if stretch.lists(bays, at) { bays[at].aisle == stretch.aisle }
    })
    and if stretch.to_bay < bays.size {
      bays[stretch.to_bay].first.collection == stretch.section.collection
        and bays[stretch.to_bay].aisle != stretch.aisle
    }
}

spec fn comes_before(stretch: Stretch, later: Stretch) -> Bool {
  stretch.from_bay < later.from_bay
    and (stretch.section.collection != later.section.collection or stretch.to_bay <= later.from_bay)
}

spec fn is_in_one(book: Book, sections: [Section]) -> Bool {
  (any section in sections { section.holds(book.number) }) and every a in 0..sections.size {
    every b in 0..a {
      not (sections[a].holds(book.number) and sections[b].holds(book.number))
    }
  }
}

pub fn Layout.of(
  take catalog: Catalog,
  take bays: List<Bay>,
  uses_capitals: Bool = false,
) -> Layout {
  require bays.size > 0, every bay in bays { catalog.has_first(bay.first) }
  require are_listed_in_order(bays), collections_without_bays(catalog, bays).is_empty()

  claim result.catalog == old catalog and result.bays == old bays

  claim every book in result.catalog.books {
    every at, section in result.sections {
      if section.holds(book.number) { may_go_in(result.catalog, result.bays, at, book) }
    }
  }

  // Where collections are guessed, a loan is moved just when the next bay opens its collection.
  claim if not result.catalog.collections.are_listed {
    every book in result.catalog.books {
      every at in 1..result.bays.size {
        if stands_in(result.bays, at - 1, book) {
          result.sections[at].holds(book.number) == opens_with(
            result.catalog,
            result.bays[at - 1].first.number,
            result.bays[at].first.number,
            book,
          )
        }
      }
    }
  }

  firsts = firsts_with_loans(catalog, bays)
  sections = catalog.divide(firsts)
  prove every book in catalog.books { is_in_one(book, sections) } by {
    belongs_in_one_section(book, firsts)
  }

  stretches = stretches_of(catalog, bays, firsts)
  prove every book in catalog.books { is_in_one(book, stretches.map(each => each.section)) } by {
    is_in_one_stretch(book, stretches, bays, firsts)
  }

  aisles = aisles_of(bays)
  Layout { catalog, bays, sections, stretches, aisles, uses_capitals }
}

// Just one stretch lists a book's bay, so just one holds the book.
proof fn is_in_one_stretch(book: Book, stretches: [Stretch], bays: [Bay], firsts: [First]) {
  require bays.size == firsts.size, covers_bays(stretches, bays)
  require any at in 0..bays.size { belongs(book, firsts, at) }
  require every at in 0..bays.size {
    every stretch in stretches {
      if belongs(book, firsts, at) {
        stretch.section.holds(book.number) == stretch.lists(bays, at)
      }
    }
  }

  claim is_in_one(book, stretches.map(each => each.section))
}

// A stretch gets a range of its own, since it can often be shorter than its bays' ends are.
fn stretches_of(catalog: Catalog, bays: [Bay], firsts: [First]) -> List<Stretch> {
  require bays.size == firsts.size, every first in firsts { catalog.has_first(first) }
  require every at, bay in bays { firsts[at].collection == bay.first.collection }
  proved require are_in_order(firsts)

  claim every stretch in result { catalog.agrees_with(stretch.section) }
  claim every stretch in result { is_concise(stretch.section, catalog) }
  claim covers_bays(result, bays)
  claim every book in catalog.books {
    every at in 0..bays.size {
      every stretch in result {
        if belongs(book, firsts, at) {
          stretch.section.holds(book.number) == stretch.lists(bays, at)
        }
      }
    }
  }

  var stretches = List<Stretch>()
  for from_bay, bay in bays {
    if bay_before(bays, from_bay) is some(previous) and bays[previous].aisle == bay.aisle {
      continue
    }

    size = bays[from_bay..].find_where(later => {
      later.first.collection == bay.first.collection and later.aisle != bay.aisle
    })

    to_bay = if size is some(rows) { from_bay + rows } else { bays.size }
    section = catalog.joined(firsts, from_bay, to_bay)
    stretches.push(Stretch { aisle: bay.aisle, from_bay, to_bay, section })
  }

  stretches
}

// A bay's or a stretch's section, as the table and all the pages print its range.
pub fn Layout.lettered(self, section: Section) -> Section {
  // Lettering moves no book into a range or out of it, and can't make one read backwards.
  claim every book: CallNumber { result.holds(book) == section.holds(book) }
  claim result.range.start.key == section.range.start.key
  claim result.range.end.key == section.range.end.key

  if @uses_capitals { section.in_capitals() } else { section }
}

fn aisles_of(bays: [Bay]) -> List<Text> {
  claim are_aisles_of(result, bays)

  Set.of(bays.map(bay => copy bay.aisle)).keys()
}

// No aisle is left out, and none has its signs printed twice.
spec fn are_aisles_of(aisles: [Text], bays: [Bay]) -> Bool {
  aisles.all_distinct(aisle => aisle) and every aisle: Text {
    aisles.has(aisle) == any bay in bays { bay.aisle == aisle }
  }
}
