test "amounts are read as payroll reports write them" {
  expect read("1234.5") == 1234.50
  expect read(" $1,234,567.89 ") == 1234567.89
  expect read("-$0.07") == -0.07
  expect read("(12)") == -12
  expect read(".5") == 0.50
  expect read("1.2500") == 1.25
  expect read("999,999,999.99") == 999999999.99
}

test "an amount that would have to be rounded or guessed at is refused" {
  for text in ["", "-", ".", "1.005", "12,50", "1.234,50", ",100", "1e3", "--1", "(1", "(-1)"] {
    expect read(text) is none
  }

  expect read("1000000000") is none
}

test "half a dollar with a decimal comma isn't taken for five hundred" {
  expect read(each("0,500", "-0,500", "00,500")) is none
  expect read("10,500") == 10500 and read("0500") == 500
}

test "amounts are written with every cent" {
  expect figure(-0.05) == "−0.05"
  expect dollars(-1234.50) == "−$1,234.50"
  expect signed(1000) == "+1,000.00"
  expect signed(0) == "0.00"
}

test "what's written reads back" (cents: i32) {
  amount = Usd.units(cents)
  expect read(dollars(amount).replace("−", "-")) == amount
}

type Cents = Int where 0 <= it < 100_000_000_000

test "an amount is read however a report dresses it" (
  cents: Cents,
  has_commas: Bool,
  has_symbol: Bool,
) {
  amount = Usd.units(cents)
  number = if has_commas { "{amount}".with_commas() } else { "{amount}" }
  for digits in [number, "{number}00", number.without_trailing_zeros()] {
    unsigned = if has_symbol { "${digits}" } else { digits }
    expect read(unsigned) == amount
    expect read("-{unsigned}") == -amount and read(" ({unsigned}) ") == -amount
  }
}

test "commas are only read between the thousands" {
  places = each(1..256)  // Bit n puts a comma before the last n + 1 digits.
  var text = "1"
  for n in reverse 0..8 {
    text.add(if (places >> n) & 1 == 1 { ",0" } else { "0" })
  }

  expect read(text) == if text == "100,000,000" { some(Usd(100_000_000)) } else { none }
}
