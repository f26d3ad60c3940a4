// Money is a whole number of cents, and nothing in this program ever rounds it.

pub type Usd = Decimal(2)

// No amount that's read is a billion dollars or more, which keeps every sum far from overflowing.
const max_dollar_digits = 9

// Reads an amount as payroll reports write it, such as 1234.5, $1,234.50, -12 or (12.00).
pub fn read(written: Str) -> Usd? {
  text = written.trim()
  if text.strip_prefix("(") is some(rest) {
    return -(try read_unsigned(try rest.strip_suffix(")")))
  }

  if text.strip_prefix("-") is some(rest) { return -(try read_unsigned(rest)) }
  read_unsigned(text)
}

fn read_unsigned(text: Str) -> Usd? {
  (whole, fraction) = (text.strip_prefix("$") else text).cut('.')
  digits = whole.replace(",", "")
  cents = fraction else ""
  if not is_digits("{digits}{cents}") or not has_commas_in_place(whole) { return none }
  if digits.size > max_dollar_digits { return none }
  Usd.read("{digits}.{cents}")
}

fn is_digits(text: Str) -> Bool {
  not text.is_empty() and text.bytes.all(byte => byte.is_digit())
}

// In much of the world 12,50 is twelve and a half, so it mustn't be taken for 1,250.
fn has_commas_in_place(whole: Str) -> Bool {
  groups = whole.split(',').list()
  groups.size == 1 or (1 <= groups[0].size <= 3 and groups[1..].all(group => group.size == 3))
}

// Writes 1,234.50 or −1,234.50, for a column of figures.
pub fn figure(amount: Usd) -> Text { "{minus_sign(amount)}{magnitude(amount)}" }

// Writes $1,234.50 or −$1,234.50, for a sentence.
pub fn dollars(amount: Usd) -> Text { "{minus_sign(amount)}${magnitude(amount)}" }

// Writes +1,234.50 or −1,234.50, for a difference.
pub fn signed(amount: Usd) -> Text {
  if amount > 0 { "+{figure(amount)}" } else { figure(amount) }
}

fn minus_sign(amount: Usd) -> Str {
  if amount < 0 { "−" } else { "" }
}

fn magnitude(amount: Usd) -> Text {
  cents = amount.units.abs()
  "{(cents / 100).with_commas()}.{(cents % 100).zero_pad(2)}"
}
