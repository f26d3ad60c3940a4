part of reading

// There's a row for each pay code and one for the caps, and a column for each box.
pub fn read_rules(text: Str) -> Rules {
  file = sheet.read(text, code_heading)
  code_column = file.required_column(code_heading)
  rules_in(file.rows, code_column, boxes_in(file, [code_column]))
}

fn rules_in(rows: [Row], code_column: Int, boxes: Map<Int, Box>) -> Rules {
  proved require are_different(boxes)

  // Each cell is in its box's rule, and a box has no feed or cap that no row gives it.
  claim if succeeds {
    every row in rows {
      every column, box in boxes {
        has_setting(result.for_box(box.id), row, code_column, column)
      }
    }
  }

  claim if succeeds {
    every box: Text, code: Text {
      is_unset(result.for_box(box), code)
        or any row in rows { label_of(row.text(code_column)) == label_of(code) }
    }
  }

  var rules = Rules {}, seen = Set<Text>()
  for at, row in rows {
    invariant every label in seen {
      any done in rows[..at] { label_of(done.text(code_column)) == label }
    }

    invariant every done in rows[..at] { seen.has(label_of(done.text(code_column))) }
    invariant every done in rows[..at] {
      every column, box in boxes {
        has_setting(rules.for_box(box.id), done, code_column, column)
      }
    }

    invariant every box: Text, code: Text {
      seen.has(label_of(code)) or is_unset(rules.for_box(box), code)
    }

    code = row.text(code_column)
    if code == "" { fail row.problem("the pay code is blank") }
    if not seen.add(label_of(code)) { fail row.problem("“{code}” has a second row") }
    add_row(edit rules, row, code_column, boxes)
  }

  rules
}

fn add_row(edit rules: Rules, row: Row, code_column: Int, boxes: Map<Int, Box>) {
  proved require are_different(boxes)
  proved require every box: Text { is_unset(rules.for_box(box), row.text(code_column)) }

  claim if succeeds {
    every column, box in boxes { has_setting(rules.for_box(box.id), row, code_column, column) }
  }

  claim every box: Text {
    differ_only_in(rules.for_box(box), (old rules).for_box(box), row.text(code_column))
  }

  code = row.text(code_column)
  for column, box in boxes {
    invariant every id: Text {
      differ_only_in(rules.for_box(id), (old rules).for_box(id), code)
    }

    invariant every its_column, other in boxes {
      if _rest.has(its_column) {
        is_unset(rules.for_box(other.id), code)
      } else {
        has_setting(rules.for_box(other.id), row, code_column, its_column)
      }
    }

    if row.text(column) == "" { continue }
    edit rule = rules.boxes.get_or_insert(box.id, Rule {})
    if is_cap_label(code) {
      rule.cap = cap_in(row, column)
    } else {
      rule.feeds[code] = feed_in(row, column)
    }
  }
}

fn label_of(code: Str) -> Text {
  if is_cap_label(code) { cap_label } else { code }
}

spec fn is_unset(rule: Rule, code: Str) -> Bool {
  if is_cap_label(code) { rule.cap is none } else { rule.feed(code) == :ignore }
}

spec fn differ_only_in(rule: Rule, other: Rule, code: Str) -> Bool {
  (is_cap_label(code) or rule.cap == other.cap) and every its_code: Text {
    (its_code == code and not is_cap_label(code)) or rule.feed(its_code) == other.feed(its_code)
  }
}

fn is_cap_label(code: Str) -> Bool { code.equals_no_case_ascii(cap_label) }

spec fn has_setting(rule: Rule, row: Row, code_column: Int, column: Int) -> Bool {
  (code, cell) = (row.text(code_column), row.text(column))
  if is_cap_label(code) {
    return if rule.cap is some(cap) { cell != "" and row.holds(column, cap) } else { cell == "" }
  }

  word = cell.bytes.lower_ascii()
  (rule.feed(code) == :add) == (word == "add" or word == "+")
    and (rule.feed(code) == :subtract) == (word == "subtract" or word == "-")
}

fn cap_in(row: Row, column: Int) -> Cap {
  claim if succeeds { row.holds(column, result) }

  Cap.of(row.amount(column)) else fail row.problem("a cap is negative")
}

fn feed_in(row: Row, column: Int) -> Feed {
  match row.text(column).lower_ascii() {
    "add" | "+" => :add
    "subtract" | "-" => :subtract
    "ignore" => :ignore
    else => fail row.problem("“{row.text(column)}” isn’t Add, Subtract or blank")
  }
}
