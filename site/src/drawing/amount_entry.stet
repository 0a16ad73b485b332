// A fix's amount, as it's being typed.
import ../rules/treatment { Amount }

// `amount` is the one that's in force, and `fallback` the one that was before this text was begun.
pub type AmountEntry { pub readonly text: Text, pub readonly amount: Amount, fallback: Amount }

pub fn AmountEntry.new(amount: Amount) -> AmountEntry {
  AmountEntry { text: "{amount}", amount, fallback: amount }
}

pub fn AmountEntry.is_bad(self) -> Bool { read_amount(@text) is none }

// A good amount is in force at once. But the 1 that's typed on the way to 1.5 was never meant, so
// a bad one goes back to the amount from before its first key.
pub fn AmountEntry.type_in(edit self, text: Str) {
  if not is_one_key_from(text, @text) and not is_one_key_from(@text, text) { @settle() }
  @text = text
  @amount = read_amount(text) else @fallback
}

pub fn AmountEntry.settle(edit self) { @fallback = @amount }

fn is_one_key_from(longer: Str, shorter: Str) -> Bool {
  longer.strip_prefix(shorter) is some(added) and added.char_count() == 1
}

// It may have commas where the page would write them.
fn read_amount(text: Str) -> Amount? {
  written = text.trim()
  amount = try Amount.of(try written.replace(",", "").to_int())
  if written.has(',') and written != amount.with_commas() { none } else { amount }
}
