// Helpers that several modules' tests share.
import ./call_number { CallNumber }
import ./catalog { Book, Catalog }

pub fn number(text: Str) -> CallNumber {
  CallNumber.read(text, :dewey) else panic("{text} is a call number")
}

pub fn catalog_of(shelved: [Str], loans: [Str] = []) -> Catalog {
  Catalog.of(
    shelved.map(text => Book { number: number(text) })
      + loans.map(text => Book { number: number(text), is_on_loan: true })
  )
}
