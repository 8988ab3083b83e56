// Helpers that several modules' tests share.
import ./call_number { CallNumber }

pub fn number(text: Str) -> CallNumber {
  CallNumber.read(text, :dewey) else panic("{text} is a call number")
}
