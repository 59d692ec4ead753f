import time

fn entry(number: Str, arrived: Int?, sent: Int? = none) -> Entry {
  Entry {
    identity: Identity { vendor: "acme", date: time.date(Moment.epoch()), total: 1250, number },
    timing: Timing {
      arrived: arrived.map(seconds => Moment.from_seconds(seconds)),
      sent: sent.map(seconds => Moment.from_seconds(seconds)),
    },
  }
}

expect find_originals([]) == []

test "the earliest is the original, wherever it is in the list" {
  entries = [entry("a", 30), entry("b", 40), entry("a", 10), entry("a", 20)]
  expect find_originals(entries) == [2, 1, 2, 2]
}

test "backdating a message doesn't make it the original" {
  expect find_originals([entry("a", 20, sent: 1), entry("a", 10, sent: 9)]) == [1, 1]
}

test "a tie goes to the one that was sent first, and then to the first in the list" {
  expect find_originals([entry("a", 10, sent: 9), entry("a", 10, sent: 8)]) == [1, 1]
  expect find_originals([entry("a", 10), entry("a", 10)]) == [0, 0]
}

test "an undated submission comes after one that's far in the future" {
  expect find_originals([entry("a", none), entry("a", 250_000_000_000)]) == [1, 1]
}
