import ../test_helpers/fixtures { company, person }

fn caps_for(figures: [Usd]) -> List<Cap?> {
  likely_caps(company(figures.map(figure => person("{figure}", [], 0, figure))), "3")
}

test "the highest figure may be a cap if it's round or shared" {
  expect caps_for([12.34, 5100]) == [Cap(5100), none]
  expect caps_for([5123.45, 12.34, 5123.45]) == [Cap(5123.45), none]
  expect caps_for([5123.45, 100, 100]) == [none]
  expect caps_for([0, 0]) == [none] and caps_for([-100]) == [none] and caps_for([]) == [none]
}

test "only two neighboring digits count as swapped" {
  expect are_one_swap_apart(1234.56, 1324.56) and are_one_swap_apart(1234.56, 1234.65)
  expect not are_one_swap_apart(1234.56, 1234.56) and not are_one_swap_apart(1234.56, 1432.56)
  expect not are_one_swap_apart(1234.56, 1324.57) and not are_one_swap_apart(1234.56, 1234.57)
}
