import ../test_helpers/fixtures { company, person, plain_basis, stub, wages_rule }
import ./cause { for_everyone }
import ./money { Usd }
import ./rules { Rule }
import ./statement { Cell }

const life_left_out: List<RuleChange> = [:feed("1", "Life", :ignore)]

fn books_of_ann() -> Books {
  company([person("Ann", [stub(1, "2026-03-01", [("Pay", 100), ("Life", 10)])], 100, 110)])
}

fn fresh_review() -> Review { Review { supplied_rules: plain_basis().rules } }

fn box_1(review: Review) -> Cell { statements_of(books_of_ann(), review.basis())[0].cells[0] }

fn expected_in(books: Books, review: Review) -> List<Usd> {
  statements_of(books, review.basis()).flat_map(it => it.cells.map(cell => cell.expected))
}

test "blaming the draft explains a box, and leaves it to be corrected" {
  review = fresh_review().after(:accept(:fault(for_everyone(:pay_code, life_left_out))))
  expect box_1(review) == Cell { draft: 100, rebuilt: 110, expected: 100 }
}

test "blaming the rules makes the box match" {
  review = fresh_review().after(:accept(:new_rules(life_left_out)))
  expect box_1(review) == Cell { draft: 100, rebuilt: 100, expected: 100 }
}

test "withdrawing an entry is previewed like any other change, and takes only that entry away" {
  new_cap = Entry.new_rules([:cap("3", 9000)])
  review = fresh_review().after(:accept(:new_rules(life_left_out))).after(:accept(new_cap))
  expect review.preview(books_of_ann(), :withdraw(0)).map(impact => impact.outcome) == [:broken]
  expect review.after(:withdraw(0)) == fresh_review().after(:accept(new_cap))
}

test "of two changes to one setting the later holds, and withdrawing it brings back the earlier" {
  review = fresh_review()
    .after(:accept(:new_rules([:cap("3", 9000), :feed("3", "Life", :subtract)])))
    .after(:accept(:new_rules([:cap("3", none)])))
  feeds: Map<Text, Feed> = Map.of_pairs([("Pay", :add), ("Life", :subtract)])
  expect review.basis().rules.for_box("3") == Rule { feeds }
  expect review.after(:withdraw(1)).basis().rules.for_box("3") == Rule { feeds, cap: 9000 }
  expect review.basis().rules.for_box("1") == wages_rule()
}

test "a carried cause holds in just its own boxes, and one that's accepted later in them all" {
  checks = [stub(1, "2026-03-01", [("Pay", 100), ("Life", 10)])]
  books = company([person("Ann", checks, 0, 0), person("Bo", checks, 0, 0)])
  left_out = for_everyone(:pay_code, life_left_out + [RuleChange.feed("3", "Life", :ignore)])
  kept: List<BoxKey> = [("Ann", "3"), ("Bo", "1")]
  var review = fresh_review().after(:accept(:carried(left_out, Set.of(kept))))
  expect expected_in(books, review) == [110, 100, 100, 110]
  review.carry_out(:accept(:fault(for_everyone(:pay_code, [:feed("1", "Life", :subtract)]))))
  expect expected_in(books, review) == [90, 100, 90, 110]
}

test "only a cause that's the same for everyone can become a rule" {
  expect for_everyone(:pay_code, life_left_out).as_rule_changes() == life_left_out
  expect Cause { kind: :voided, changes: [:recount("Ann", 1, :once)] }.as_rule_changes() is none
}
