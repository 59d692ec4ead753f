// Finds the receipts that are like a higher or an older one, but for one field. A note or a wrapped
// line can change a field, so these may be copies of one receipt.

import time
import ./money
import ./receipt { Identity }

pub type Difference = vendor | date | total

// The receipt `at` a position is `like` the one at another.
pub data NearMatch { at: Size, like: Size, difference: Difference }

pub spec fn differ_only_in(a: Identity, b: Identity, difference: Difference) -> Bool {
  a.number == b.number
    and (a.vendor != b.vendor) == (difference is :vendor)
    and (a.date != b.date) == (difference is :date)
    and (a.total != b.total) == (difference is :total)
}

pub spec fn are_alike(a: Identity, b: Identity) -> Bool {
  differ_only_in(a, b, :vendor) or differ_only_in(a, b, :date) or differ_only_in(a, b, :total)
}

// An identity with one field left out.
data Key { vendor: Text?, date: time.Date?, total: money.Cents?, number: Text }

fn key_without(identity: Identity, difference: Difference) -> Key {
  Key {
    vendor: if difference is :vendor { none } else { identity.vendor },
    date: if difference is :date { none } else { identity.date },
    total: if difference is :total { none } else { identity.total },
    number: identity.number,
  }
}

spec fn is_first_differing(
  identities: [Identity],
  at: Int,
  found: Size?,
  difference: Difference,
) -> Bool {
  (if found is some(like) {
    like < at and differ_only_in(identities[like], identities[at], difference)
  })
    and every other in 0..at {
      if differ_only_in(identities[other], identities[at], difference) {
        found is some(like) and like <= other
      }
    }
}

// Returns for each identity the first one before it that differs only in `difference`.
fn first_differing(identities: [Identity], difference: Difference) -> List<Size?> {
  claim result.size == identities.size
  claim every at in 0..identities.size {
    is_first_differing(identities, at, result[at], difference)
  }

  // The answer is a key's first identity, or for a copy of that one, the first that isn't a copy.
  var first = Map<Key, Size>(), second = Map<Key, Size>(), found = List<Size?>()
  for at, identity in identities {
    invariant found.size == at
    invariant every done in 0..at {
      is_first_differing(identities, done, found[done], difference)
    }

    invariant every key, top in first {
      top < at and key_without(identities[top], difference) == key
    }

    invariant every key, next in second {
      next < at
        and key_without(identities[next], difference) == key
        and first.get(key) is some(top)
        and identities[top] != identities[next]
    }

    invariant every done in 0..at {
      first.get(key_without(identities[done], difference)) is some(top)
        and top <= done
        and (identities[top] == identities[done]
          or (second.get(key_without(identities[done], difference)) is some(next) and next <= done))
    }

    key = key_without(identity, difference)
    top = first.get(key) else at
    if identities[top] != identity {
      found.push(top)
      if not second.has(key) { second[key] = at }
    } else {
      found.push(second.get(key))
      first[key] = top
    }
  }

  found
}

// Returns for each identity the first one that differs only in `difference`, and is either before
// it or older. An older one counts even if it's lower, since it gets no near match of its own.
fn first_rival(identities: [Identity], is_older: [Bool], difference: Difference) -> List<Size?> {
  require is_older.size == identities.size

  claim result.size == identities.size
  claim every at, found in result {
    if found is some(like) {
      like < identities.size
        and (like < at or is_older[like])
        and differ_only_in(identities[like], identities[at], difference)
    }
  }

  claim every at, found in result {
    every other in 0..identities.size {
      if (other < at or is_older[other])
          and differ_only_in(identities[other], identities[at], difference) {
        found is some(like) and like <= other
      }
    }
  }

  higher = first_differing(identities, difference)
  older = List.filled_by(identities.size, at => Size(at)).filter(at => is_older[at])
  if older.is_empty() { return higher }

  // With the older ones put first, each of them is before every row.
  after_older = first_differing(older.map(at => identities[at]) + identities, difference)
  List.filled_by(identities.size, at => {
    if higher[at] is some(like) { return some(like) }
    older.get(try after_older[older.size + at])
  })
}

// Whether it names the first higher or older receipt that its own is like, and the field that they
// differ in.
pub spec fn is_right(near: NearMatch, identities: [Identity], is_older: [Bool]) -> Bool {
  near.at < identities.size
    and near.like < identities.size
    and is_older.size == identities.size
    and (near.like < near.at or is_older[near.like])
    and differ_only_in(identities[near.like], identities[near.at], near.difference)
    and every other in 0..near.like {
      if other < near.at or is_older[other] {
        not are_alike(identities[other], identities[near.at])
      }
    }
}

// Returns a near match for each receipt that's like a higher or an older one, unless it
// `is_flagged` or `is_older` itself.
pub fn find(identities: [Identity], is_flagged: [Bool], is_older: [Bool]) -> List<NearMatch> {
  require is_flagged.size == identities.size, is_older.size == identities.size

  claim every near in result {
    is_right(near, identities, is_older) and not is_flagged[near.at] and not is_older[near.at]
  }

  claim every at in 0..identities.size {
    every other in 0..identities.size {
      if (other < at or is_older[other])
          and are_alike(identities[other], identities[at])
          and not is_flagged[at]
          and not is_older[at] {
        any near in result { near.at == at }
      }
    }
  }

  // They're in order, and no receipt has two.
  claim every i in 1..result.size { result[i - 1].at < result[i].at }

  by_vendor = first_rival(identities, is_older, :vendor)
  by_date = first_rival(identities, is_older, :date)
  by_total = first_rival(identities, is_older, :total)
  var matches = List<NearMatch>()
  for at in 0..identities.size {
    invariant every near in matches {
      near.at < at
        and is_right(near, identities, is_older)
        and not is_flagged[near.at]
        and not is_older[near.at]
    }

    if is_flagged[at] or is_older[at] { continue }

    end = identities.size
    like = min(by_vendor[at] else end, min(by_date[at] else end, by_total[at] else end))
    if like == end { continue }

    difference: Difference = if by_vendor[at] == some(like) {
      :vendor
    } else if by_date[at] == some(like) {
      :date
    } else {
      :total
    }

    matches.push(NearMatch { at, like, difference })
  }

  matches
}
