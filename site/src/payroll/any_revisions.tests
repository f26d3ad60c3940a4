// Rounds of accepted causes and revised drafts, against a plain model that counts in dollars.
import ../test_helpers/fixtures { company, person, plain_basis, stub }
import ./books { Books }
import ./carrying { carried_over }
import ./cause { Cause }
import ./comparison { Revision }
import ./corrections { corrections }
import ./faults { Change }
import ./money { Usd }
import ./review { Review }
import ./statement { statements_of }

// Bo is over box 3's cap of 5,000, unless his life insurance is left out.
table Who | pay: Int | life: Int | voided: Int {
  ann     | 2000     | 9         | 1500
  bo      | 4990     | 25        | 300
}

table Column | id: Str {
  wages      | "1"
  capped     | "3"
}

data Spot { who: Who, column: Column }
type Mistake = void_counted(Who) | life_ignored | life_subtracted | no_cap | slip(Spot)

// `at` has the boxes in which it holds.
data Accepted { mistake: Mistake, at: List<Spot> }

// How the provider comes to a figure.
type Way = correct | same | every_cause | one_cause(u8) | a_dollar_more
data Round { accepted: List<Mistake>, ways: (Way, Way, Way, Way) } where accepted.size <= 4
type Rounds = List<Round> where it.size <= 4

const spots = Who.all.flat_map(who => Column.all.map(column => Spot { who, column }))

fn is_about(mistake: Mistake, spot: Spot) -> Bool {
  match mistake {
    :void_counted(who) => who == spot.who
    :life_ignored => true
    :life_subtracted => spot.column == :wages
    :no_cap => spot.column == :capped
    :slip(slipped) => slipped == spot
  }
}

fn figure(spot: Spot, list: [Accepted]) -> Int {
  var life = spot.who.life, voided = 0, is_capped = spot.column == :capped, slip = 0
  for entry in list.filter(it => it.at.has(spot)) {
    match entry.mistake {
      :void_counted(_) => voided = spot.who.voided
      :life_ignored => life = 0
      :life_subtracted => life = -spot.who.life
      :no_cap => is_capped = false
      :slip(_) => slip = -9
    }
  }

  total = spot.who.pay + life + voided
  slip + if is_capped { min(total, 5000) } else { total }
}

fn moves(list: [Accepted], position: Int, spot: Spot) -> Bool {
  var others = list.list()
  entry = others.remove(position)
  figure(spot, [entry]) != figure(spot, []) or figure(spot, others) != figure(spot, list)
}

fn reasons(list: [Accepted], spot: Spot) -> List<Int> {
  about = List.filled_by(list.size, i => i).filter(i => list[i].at.has(spot))
  moving = about.filter(i => moves(list, i, spot))
  if moving.is_empty() { about } else { moving }
}

fn is_listed(list: [Accepted], spot: Spot, drafted: Int) -> Bool {
  drafted != figure(spot, []) and drafted == figure(spot, list)
}

fn reason_left(list: [Accepted], spot: Spot, earlier: Int, revised: Int) -> Int? {
  if not is_listed(list, spot, earlier) or revised == earlier or revised == figure(spot, []) {
    return none
  }

  reasons(list, spot).first_where(i => figure(spot, [list[i]]) == revised)
}

table result(
  was_right: Bool,
  was_listed: Bool,
  is_right: Bool,
  is_same: Bool,
  is_partly: Bool,
) -> Str {
  true  | _     | true  | _     | _     => ""
  true  | _     | false | _     | _     => "Newly wrong"
  false | true  | false | false | false => "Changed wrongly"
  false | true  | false | true  | _     => "Missed"
  false | true  | false | false | true  => "Partly made"
  false | false | false | _     | _     => "Still unexplained"
  false | true  | true  | _     | _     => "Made"
  false | false | true  | _     | _     => "Put right"
}

const results: List<Text> = [
  "Newly wrong", "Changed wrongly", "Missed", "Partly made", "Still unexplained", "Made",
  "Put right",
]

fn compared(list: [Accepted], earlier: Map<Spot, Int>, revised: Map<Spot, Int>) -> List<Text> {
  results.flat_map(wanted => spots.filter_map(spot => {
    (was, now, right) = (earlier[spot], revised[spot], figure(spot, []))
    is_partly = reason_left(list, spot, was, now) is not none
    found = result(was == right, is_listed(list, spot, was), now == right, now == was, is_partly)
    if found != wanted { return none }
    "{spot.who.name} {spot.column.id} {was}.00 {now}.00 {right}.00 {found}"
  }))
}

fn carried(list: [Accepted], earlier: Map<Spot, Int>, revised: Map<Spot, Int>) -> List<Accepted> {
  var kept = List.filled_by(list.size, i => Accepted {
    mistake: list[i].mistake,
    at: list[i].at.filter(spot => {
      (was, now) = (earlier[spot], revised[spot])
      (was == now and now != figure(spot, [])) or reason_left(list, spot, was, now) == i
    }),
  })

  loop {
    idle = List.filled_by(kept.size, i => not spots.any(spot => moves(kept, i, spot)))
    kept.remove(idle.find_last_where(it => it) else return kept)
  }
}

fn drafted(way: Way, spot: Spot, earlier: Int, list: [Accepted]) -> Int {
  match way {
    :correct => figure(spot, [])
    :same => earlier
    :every_cause => figure(spot, list)
    :one_cause(pick) => figure(spot, if list.is_empty() { [] } else { [list[pick % list.size]] })
    :a_dollar_more => earlier + 1
  }
}

fn cause_of(mistake: Mistake) -> Cause {
  changes: List<Change> = match mistake {
    :void_counted(who) => [:recount(who.name, 2, :once)]
    :life_ignored => Column.all.map(it => Change.for_all(:feed(it.id, "Life", :ignore)))
    :life_subtracted => [:for_all(:feed("1", "Life", :subtract))]
    :no_cap => [:for_all(:cap("3", none))]
    :slip(spot) => [:slip(spot.who.name, spot.column.id, -9)]
  }

  Cause { kind: :proposed, changes }
}

fn books_of(draft: Map<Spot, Int>) -> Books {
  company(Who.all.map(who => {
    checks = [
      stub(1, "2026-03-06", [("Pay", Usd(who.pay)), ("Life", Usd(who.life))]),
      stub(2, "2026-03-20", [("Pay", Usd(who.voided))], is_void: true),
    ]

    figures = Column.all.map(column => Usd(draft[Spot { who, column }]))
    person(who.name, checks, figures[0], figures[1])
  }))
}

fn accept(mistakes: [Mistake], edit list: List<Accepted>, edit review: Review) {
  for mistake in mistakes {
    list.push(Accepted { mistake, at: spots.filter(spot => is_about(mistake, spot)) })
    review.carry_out(:accept(:fault(cause_of(mistake))))
  }
}

test "each round's comparison and carried list are the plain model's" (
  first: Round,
  rounds: Rounds,
) {
  var list = List<Accepted>(), review = Review { supplied_rules: plain_basis().rules }
  accept(first.accepted, edit list, edit review)
  var earlier = Map.of(spots, spot => (spot, figure(spot, list)))
  for round in [Round { ..first, accepted: [] }] + rounds {
    accept(round.accepted, edit list, edit review)
    ways = [round.ways.0, round.ways.1, round.ways.2, round.ways.3]
    var revised = Map<Spot, Int>()
    for i, spot in spots { revised[spot] = drafted(ways[i], spot, earlier[spot], list) }

    revision = Revision { earlier: books_of(earlier), review, books: books_of(revised) }
    expect revision.comparison().map(it => {
      "{it.id} {it.box} {it.earlier} {it.revised} {it.correct} {it.result.label}"
    }) == compared(list, earlier, revised)

    (list, review, earlier) = (carried(list, earlier, revised), carried_over(revision), revised)
    statements = statements_of(revision.books, review.basis())
    expect review.basis().faults.map(it => it.changes)
      == list.map(it => cause_of(it.mistake).changes)
    expect statements.flat_map(it => it.cells.map(cell => (cell.rebuilt, cell.expected)))
      == spots.map(spot => (Usd(figure(spot, [])), Usd(figure(spot, list))))
    expect corrections(revision.books, review, statements).map(it => it.reasons)
      == spots.filter(it => is_listed(list, it, revised[it])).map(it => reasons(list, it))
  }
}
