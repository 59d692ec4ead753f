type Few = Int where 0 <= it <= 2
data Row { vendor: Few, day: Few, total: Few, is_other_number: Bool, is_flagged: Bool }

fn Row.likeness(self) -> Likeness {
  identity = Identity {
    vendor: "shop{@vendor}",
    date: time.Date.of(2027, 1, @day + 1) else panic("that's a date"),
    total: @total,
    number: "{@is_other_number}",
  }

  Likeness { identity, word_ends: [] }
}

fn Row.differences(self, other: Row) -> List<Field> {
  var differences = List<Field>()
  if @vendor != other.vendor { differences.push(:vendor) }
  if @day != other.day { differences.push(:date) }
  if @total != other.total { differences.push(:total) }
  differences
}

test "the near matches are those that comparing every pair finds" (drawn: List<(Row, Bool)>) {
  has_since = each(false, true)
  rows = drawn.map(((row, _)) => row)
  is_older = drawn.map(((_, is_early)) => has_since and is_early)
  var expected = List<NearMatch>()
  for at, row in rows {
    if row.is_flagged or is_older[at] { continue }

    for like, other in rows {
      if like >= at and not is_older[like] { continue }

      if row.is_other_number == other.is_other_number and row.differences(other) is [difference] {
        expected.push(NearMatch { at, like, difference })
        break
      }
    }
  }

  expect find(rows.map(row => row.likeness()), rows.map(row => row.is_flagged), is_older)
    == expected
}

test "an original below its own copy is like the first row that differs" {
  row = Row { vendor: 0, day: 0, total: 0, is_other_number: false, is_flagged: false }
  rows = [row, Row { ..row, total: 1 }, Row { ..row, total: 2 }, row]
  expect find(rows.map(listed => listed.likeness()), [true, false, false, false], [false; 4]) == [
    NearMatch { at: 1, like: 0, difference: :total },
    NearMatch { at: 2, like: 0, difference: :total },
    NearMatch { at: 3, like: 1, difference: :total },
  ]
}
