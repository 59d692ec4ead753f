type Few = Int where 0 <= it <= 2
data Row { vendor: Few, day: Few, total: Few, is_other_number: Bool, is_flagged: Bool }

fn Row.identity(self) -> Identity {
  Identity {
    vendor: "shop{@vendor}",
    date: time.Date.of(2027, 1, @day + 1) else panic("that's a date"),
    total: @total,
    number: "{@is_other_number}",
  }
}

fn Row.differences(self, other: Row) -> List<Difference> {
  var differences = List<Difference>()
  if @vendor != other.vendor { differences.push(:vendor) }
  if @day != other.day { differences.push(:date) }
  if @total != other.total { differences.push(:total) }
  differences
}

test "the near matches are those that comparing every pair finds" (rows: List<Row>) {
  var expected = List<NearMatch>()
  for at, row in rows {
    if row.is_flagged { continue }

    for like, higher in rows[..at] {
      if row.is_other_number == higher.is_other_number and row.differences(higher) is [difference] {
        expected.push(NearMatch { at, like, difference })
        break
      }
    }
  }

  expect find(rows.map(row => row.identity()), rows.map(row => row.is_flagged)) == expected
}

test "an original below its own copy is like the first row that differs" {
  row = Row { vendor: 0, day: 0, total: 0, is_other_number: false, is_flagged: false }
  rows = [row, Row { ..row, total: 1 }, Row { ..row, total: 2 }, row]
  expect find(rows.map(listed => listed.identity()), [true, false, false, false]) == [
    NearMatch { at: 1, like: 0, difference: :total },
    NearMatch { at: 2, like: 0, difference: :total },
    NearMatch { at: 3, like: 1, difference: :total },
  ]
}
