// Money is a whole number of cents, and nothing in this program ever rounds it.

pub type Usd = Decimal(2)

// No amount that's read is a billion dollars or more, which keeps every sum far from overflowing.
const max_dollar_digits = 9
const billion: Usd = 1_000_000_000

// Reads an amount as payroll reports write it, such as 1234.5, $1,234.50, -12 or (12.00).
pub fn read(written: Str) -> Usd? {
  // An amount is just what its digits and its sign say, and is under a billion dollars.
  claim if result is some(amount) { is_written_as(amount, written) }
  claim if result is some(amount) { -billion < amount < billion }

  text = written.trim()
  if text.strip_prefix("(") is some(rest) {
    inside = try rest.strip_suffix(")")
    prove text == "(" + inside + ")"
    proof brackets_are_no_digits(inside)
    return -(try read_unsigned(inside))
  }

  if text.strip_prefix("-") is some(rest) { return -(try read_unsigned(rest)) }
  read_unsigned(text)
}

fn read_unsigned(text: Str) -> Usd? {
  claim if result is some(amount) { are_digits_of(text, amount.units) and 0 <= amount < billion }
  claim if result is not none { not has_minus(text) }
  claim if is_plain(text) { result is not none }

  (whole, fraction) = (text.strip_prefix("$") else text).cut('.')
  places = (fraction else "").bytes
  var digits = whole.bytes.filter(byte => byte != ',')
  if digits.size + places.size == 0 or digits.size > max_dollar_digits { return none }
  if not has_commas_in_place(whole) { return none }

  // A fraction of a cent would have to be rounded.
  for at in 2..places.size {
    if places[at] != '0' { return none }
  }

  spec dollars = digits
  digits.push(places.get(0) else '0')
  digits.push(places.get(1) else '0')
  prove if is_plain(text) {
    every byte in digits { '0' <= byte <= '9' }
  }

  proof has_few_digits(digits, 11)
  cents = try digits.parse_digits(10)
  prove digits == dollars + (places + "00")[..2]
  prove every byte in dollars { '0' <= byte <= '9' }
  prove every byte in places { '0' <= byte <= '9' }
  prove digits_in(text.cut('.').0) == dollars
  prove digits_in(text.cut('.').1 else []) == places
  Usd.units(cents)
}

// In much of the world 12,50 is twelve and a half, so it mustn't be taken for 1,250. Nor is
// 0,500 ever five hundred.
fn has_commas_in_place(whole: Str) -> Bool {
  groups = whole.split(',').list()
  if groups.size == 1 { return true }
  1 <= groups[0].size <= 3 and groups[0][0] != '0' and groups[1..].all(group => group.size == 3)
}

// Writes 1,234.50 or −1,234.50, for a column of figures.
pub fn figure(amount: Usd) -> Text {
  // Commas apart, it's the amount's sign and every cent of it.
  claim result.bytes.filter(byte => byte != ',')
    == (if amount < 0 { "−".bytes } else { [] })
      + fixed_point_text(max(amount.units, -amount.units), 2)

  "{minus_sign(amount)}{magnitude(amount)}"
}

// Writes $1,234.50 or −$1,234.50, for a sentence.
pub fn dollars(amount: Usd) -> Text { "{minus_sign(amount)}${magnitude(amount)}" }

// Writes +1,234.50 or −1,234.50, for a difference.
pub fn signed(amount: Usd) -> Text {
  if amount > 0 { "+{figure(amount)}" } else { figure(amount) }
}

fn minus_sign(amount: Usd) -> Str {
  if amount < 0 { "−" } else { "" }
}

fn magnitude(amount: Usd) -> Text {
  claim result.bytes.filter(byte => byte != ',')
    == fixed_point_text(max(amount.units, -amount.units), 2)

  proof decimal_without_commas(max(amount.units, -amount.units) / 100)
  cents = amount.units.abs()
  "{(cents / 100).with_commas()}.{(cents % 100).zero_pad(2)}"
}

// A minus or a bracket makes an amount negative.
pub spec fn is_written_as(amount: Usd, text: Str) -> Bool {
  are_digits_of(text.trim(), if has_minus(text.trim()) { -amount.units } else { amount.units })
}

spec fn has_minus(text: [u8]) -> Bool { text.has('-') or text.has('(') }

// The digits before the point are the dollars, the next two are the cents, and any more are zeros.
spec fn are_digits_of(text: [u8], cents: Int) -> Bool {
  (whole, fraction) = text.cut('.')
  places = digits_in(fraction else []) + "00"
  cents == value_of_digits(digits_in(whole) + places[..2], 10)
    and every digit in places[2..] { digit == '0' }
}

spec fn digits_in(text: [u8]) -> [u8] { text.filter(byte => '0' <= byte <= '9') }

proof fn brackets_are_no_digits(inside: [u8]) {
  claim every cents: Int {
    are_digits_of("(".bytes + inside + ")", cents) == are_digits_of(inside, cents)
  }
}

proof fn has_few_digits(digits: [u8], most: Int) {
  require digits.size <= most
  claim if every digit in digits { '0' <= digit <= '9' } {
    value_of_digits(digits, 10) < pow10(most)
  }

  if digits.size > 0 { has_few_digits(digits[..digits.size - 1], most - 1) }
}

// Every amount under a billion dollars is read from the text that a download has for it.
pub proof fn reads_back(amount: Usd, text: Str) {
  require -billion < amount < billion and text == "{amount}"
  claim read(text) == amount

  spec cents = max(amount.units, -amount.units)
  spec unsigned = if amount < 0 { text[1..] } else { text }
  plain_text_spells(cents)
  prove unsigned == fixed_point_text(cents, 2)
  prove text.trim() == text
}

// Up to nine digits, a point and two more.
spec fn is_plain(text: [u8]) -> Bool {
  4 <= text.size <= 12 and every i, byte in text {
    if i == text.size - 3 { byte == '.' } else { '0' <= byte <= '9' }
  }
}

proof fn plain_text_spells(cents: Int) {
  require 0 <= cents < 100_000_000_000
  claim is_plain(fixed_point_text(cents, 2)) and are_digits_of(fixed_point_text(cents, 2), cents)

  spec dollars = decimal(cents / 100)
  spec places = zero_padded(cents % 100, 2)
  number_reads_back(cents / 100, 0)
  number_reads_back(cents % 100, 2)
  prove dollars.size <= 9
  prove places.size == 2
  prove fixed_point_text(cents, 2) == dollars + "." + places
  prove (dollars + "." + places).find('.') == dollars.size
  prove digits_in(dollars) == dollars and digits_in(places) == places
  prove value_of_digits(places, 10) == digit_of(places[0]) * 10 + digit_of(places[1])
  prove value_of_digits(dollars + [places[0]], 10) == cents / 100 * 10 + digit_of(places[0])
  prove value_of_digits(dollars + places, 10) == cents
}
