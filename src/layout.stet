// Which books go in each bay and each aisle.
import ./call_number { CallNumber }
import ./catalog { Book, Catalog, Section, belongs }

// A bay as the staff describe it.
pub data Bay { aisle: Text, name: Text, first: CallNumber }

// The bays from `from_bay` up to `to_bay`, which follow one another in one aisle. An aisle has
// several stretches if the call numbers leave it and come back.
pub data Stretch { aisle: Text, from_bay: Size, to_bay: Size, section: Section }

// `sections[at]` is what `bays[at]` holds.
pub type Layout {
  pub readonly catalog: Catalog,
  pub readonly bays: List<Bay>,
  pub readonly sections: List<Section>,
  pub readonly stretches: List<Stretch>,
}
  claim @sections.size == @bays.size

pub fn Layout.of(take catalog: Catalog, take bays: List<Bay>) -> Layout {
  require bays.size > 0, every bay in bays { catalog.has(bay.first) }
  require every at in 1..bays.size { bays[at - 1].first.key < bays[at].first.key }

  firsts = firsts_with_loans(catalog, bays.map(bay => copy bay.first))
  sections = catalog.divide(firsts)
  stretches = stretches_of(catalog, bays, firsts)
  Layout { catalog, bays, sections, stretches }
}

// The call number that each bay will begin with once its loans are back.
fn firsts_with_loans(catalog: Catalog, shelved: [CallNumber]) -> List<CallNumber> {
  var firsts = List<CallNumber>()
  for at, first in shelved {
    firsts.push(
      if at == 0 { copy first } else { first_with_loans(catalog, shelved[at - 1], first) }
    )
  }

  firsts
}

// A loan that sorts between two bays goes back to the earlier one, unless the later one opens its
// collection. Nobody would shelve FIC AARON after the 999s, just because it was out on the day when
// FIC ABBOTT was the first novel on the shelves.
fn first_with_loans(catalog: Catalog, previous: CallNumber, first: CallNumber) -> CallNumber {
  earlier = catalog.books[..catalog.count_before(first)]
  at = earlier.find_last_where(book => {
    not book.is_on_loan
      or book.number.key <= previous.key
      or not book.number.shares_collection(first)
  }) else return first

  staying = earlier[at].number
  if staying.shares_collection(first) { return first }
  opener = earlier[at..].first_where(book => staying.key < book.number.key) else return first
  opener.number
}

// A stretch gets a range of its own, since it can often be shorter than its bays' ends are.
fn stretches_of(catalog: Catalog, bays: [Bay], firsts: [CallNumber]) -> List<Stretch> {
  var openers = List<Size>()
  for at, bay in bays {
    if at == 0 or bay.aisle != bays[at - 1].aisle { openers.push(at) }
  }

  sections = catalog.divide(openers.map(at => copy firsts[at]))
  List.filled_by(openers.size, at => Stretch {
    aisle: bays[openers[at]].aisle,
    from_bay: openers[at],
    to_bay: openers.get(at + 1) else bays.size,
    section: sections[at],
  })
}

// The aisles' names, in the order that the call numbers first reach them.
pub fn Layout.aisles(self) -> List<Text> { Set.of(@bays.map(bay => copy bay.aisle)).keys() }
