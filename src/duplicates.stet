// Decides which receipts are duplicates, and which submission of each is the original.

import ./receipt { Identity }

// When a submission reached the mailbox, and when its sender says it was sent.
pub data Timing { arrived: Moment?, sent: Moment? }

pub data Entry { identity: Identity, timing: Timing }

// An unknown time comes after every known one.
fn is_sooner(a: Moment?, b: Moment?) -> Bool {
  first = a else return false
  second = b else return true
  first < second
}

// The sender's own time only breaks a tie.
fn Timing.is_before(self, other: Timing) -> Bool {
  if @arrived == other.arrived { return is_sooner(@sent, other.sent) }
  is_sooner(@arrived, other.arrived)
}

// The order of submissions, stated apart from the code that compares them. A tie goes to the one
// that was sent first, and then to the lower position.
pub spec fn comes_first(a: Timing, a_at: Int, b: Timing, b_at: Int) -> Bool {
  if a.arrived != b.arrived {
    a.arrived is some(mine) and (if b.arrived is some(theirs) { mine < theirs } else { true })
  } else if a.sent != b.sent {
    a.sent is some(mine) and (if b.sent is some(theirs) { mine < theirs } else { true })
  } else {
    a_at <= b_at
  }
}

spec fn is_earliest(entries: [Entry], original: Int, other: Int) -> Bool {
  0 <= original < entries.size
    and 0 <= other < entries.size
    and entries[original].identity == entries[other].identity
    and comes_first(entries[original].timing, original, entries[other].timing, other)
}

// Returns the position of each entry's original, which is its own unless it's a duplicate.
fn find_originals(entries: [Entry]) -> List<Size> {
  claim result.size == entries.size

  // Each entry's original is the same receipt and is no later. A tie goes to the first in the list.
  claim every at in 0..entries.size { is_earliest(entries, result[at], at) }

  // No copy of a receipt escapes its group, and no other receipt joins it.
  claim every a in 0..entries.size {
    every b in 0..entries.size {
      (result[a] == result[b]) == (entries[a].identity == entries[b].identity)
    }
  }

  // Nobody is blamed for a receipt that they handed in before its original arrived.
  claim every at in 0..entries.size {
    if entries[at].timing.arrived is some(mine) {
      entries[result[at]].timing.arrived is some(theirs) and theirs <= mine
    }
  }

  var earliest = Map<Identity, Size>()
  for at, entry in entries {
    invariant every identity, original in earliest {
      original < at and entries[original].identity == identity
    }

    invariant every done in 0..at {
      earliest.get(entries[done].identity) is some(original)
        and is_earliest(entries, original, done)
    }

    is_first = match earliest.get(entry.identity) {
      some(original) => entry.timing.is_before(entries[original].timing)
      none => true
    }

    if is_first { earliest[entry.identity] = at }
  }

  entries.map(entry => earliest[entry.identity])
}

// The positions of one receipt's entries.
pub data Group { original: Size, duplicates: List<Size> }

// Returns a group for each receipt that has more than one entry, in the order of their originals.
pub fn find_groups(entries: [Entry]) -> List<Group> {
  // Whatever is flagged is another entry for the same receipt as its original, and is no earlier.
  claim every group in result {
    not group.duplicates.is_empty() and every at in group.duplicates {
      at != group.original and is_earliest(entries, group.original, at)
    }
  }

  // Any two entries for one receipt are in a group together.
  claim every a in 0..entries.size {
    every b in 0..entries.size {
      if a != b and entries[a].identity == entries[b].identity {
        any group in result { is_member(group, a) and is_member(group, b) }
      }
    }
  }

  // No receipt has two groups, and no entry is flagged twice.
  claim every a, first in result {
    every b in 0..a {
      entries[result[b].original].identity != entries[first.original].identity
    }
  }

  claim every group in result { is_rising(group.duplicates) }

  originals = find_originals(entries)
  var groups = List.filled_by(entries.size, at => Group { original: at, duplicates: [] })
  for at, original in originals {
    invariant every i in 0..groups.size {
      groups[i].original == i
        and is_rising(groups[i].duplicates)
        and every other in groups[i].duplicates {
          other < at and other != i and originals[other] == i
        }
    }

    invariant every done in 0..at {
      originals[done] == done or groups[originals[done]].duplicates.has(done)
    }

    if at != original { groups[original].duplicates.push(at) }
  }

  prove every group in groups {
    group.duplicates.is_empty() or originals[group.original] == group.original
  }

  groups.filter(group => not group.duplicates.is_empty())
}

pub spec fn is_rising(positions: [Size]) -> Bool {
  every i in 1..positions.size { positions[i - 1] < positions[i] }
}

pub spec fn is_member(group: Group, at: Int) -> Bool {
  group.original == at or any other in group.duplicates { other == at }
}
