test "amounts are read as payroll reports write them" {
  expect read("1234.5") == 1234.50
  expect read(" $1,234,567.89 ") == 1234567.89
  expect read("-$0.07") == -0.07
  expect read("(12)") == -12
  expect read(".5") == 0.50
  expect read("1.2500") == 1.25
  expect read("999,999,999.99") == 999999999.99
}

test "an amount that would have to be rounded or guessed at is refused" {
  for text in ["", "-", ".", "1.005", "12,50", "1.234,50", ",100", "1e3", "--1", "(1", "(-1)"] {
    expect read(text) is none
  }

  expect read("1000000000") is none
}

test "amounts are written with every cent" {
  expect figure(-0.05) == "−0.05"
  expect dollars(-1234.50) == "−$1,234.50"
  expect signed(1000) == "+1,000.00"
  expect signed(0) == "0.00"
}

test "what's written reads back" (cents: i32) {
  amount = Usd.units(cents)
  expect read(dollars(amount).replace("−", "-")) == amount
}
