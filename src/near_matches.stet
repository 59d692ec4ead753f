// Finds the receipts that are like one above them, but for one field. A note or a wrapped line can
// change a field, so these may be copies of one receipt.

import time
import ./money
import ./receipt { Identity }

pub type Difference = vendor | date | total

// The receipt `at` a position is `like` the one at an earlier position.
pub data NearMatch { at: Size, like: Size, difference: Difference }

pub spec fn differ_only_in(a: Identity, b: Identity, difference: Difference) -> Bool {
  a.number == b.number
    and (a.vendor != b.vendor) == (difference is :vendor)
    and (a.date != b.date) == (difference is :date)
    and (a.total != b.total) == (difference is :total)
}

pub spec fn are_alike(a: Identity, b: Identity) -> Bool {
  differ_only_in(a, b, :vendor) or differ_only_in(a, b, :date) or differ_only_in(a, b, :total)
}

// An identity with one field left out.
data Key { vendor: Text?, date: time.Date?, total: money.Cents?, number: Text }

fn key_without(identity: Identity, difference: Difference) -> Key {
  Key {
    vendor: if difference is :vendor { none } else { identity.vendor },
    date: if difference is :date { none } else { identity.date },
    total: if difference is :total { none } else { identity.total },
    number: identity.number,
  }
}

// Returns for each identity the first one before it that differs only in `difference`.
fn first_differing(identities: [Identity], difference: Difference) -> List<Size?> {
  // The answer is a key's first identity, or for a copy of that one, the first that isn't a copy.
  var first = Map<Key, Size>(), second = Map<Key, Size>(), found = List<Size?>()
  for at, identity in identities {
    key = key_without(identity, difference)
    top = first.get(key) else at
    if identities[top] != identity {
      found.push(top)
      if not second.has(key) { second[key] = at }
    } else {
      found.push(second.get(key))
      first[key] = top
    }
  }

  found
}

// Returns a near match for each receipt that's like one before it, unless it `is_flagged`.
pub fn find(identities: [Identity], is_flagged: [Bool]) -> List<NearMatch> {
  require is_flagged.size == identities.size

  by_vendor = first_differing(identities, :vendor)
  by_date = first_differing(identities, :date)
  by_total = first_differing(identities, :total)
  var matches = List<NearMatch>()
  for at in 0..identities.size {
    if is_flagged[at] { continue }

    like = min(by_vendor[at] else at, min(by_date[at] else at, by_total[at] else at))
    if like == at { continue }

    difference: Difference = if by_vendor[at] == some(like) {
      :vendor
    } else if by_date[at] == some(like) {
      :date
    } else {
      :total
    }

    matches.push(NearMatch { at, like, difference })
  }

  matches
}
