// Finds the receipts that are like a higher or an older one, but for one field. A note or a wrapped
// line can change a field, so these may be copies of one receipt.

import time
import ./money
import ./receipt { Field, Identity, Likeness }

// The receipt `at` a position is `like` the one at another.
pub data NearMatch { at: Size, like: Size, difference: Field }

// Whether the first words of `long`'s number are the whole of `number`.
spec fn begins_with_number(long: Likeness, number: Str) -> Bool {
  any end in long.word_ends { long.identity.number.first_bytes(end) == number }
}

// Numbers that differ have to begin alike, or any two fares on one day would be a near match.
pub spec fn differ_only_in(a: Likeness, b: Likeness, difference: Field) -> Bool {
  (a.identity.vendor != b.identity.vendor) == (difference is :vendor)
    and (a.identity.date != b.identity.date) == (difference is :date)
    and (a.identity.total != b.identity.total) == (difference is :total)
    and (a.identity.number != b.identity.number) == (difference is :number)
    and if difference is :number {
      begins_with_number(a, b.identity.number) or begins_with_number(b, a.identity.number)
    }
}

pub spec fn are_alike(a: Likeness, b: Likeness) -> Bool {
  differ_only_in(a, b, :vendor)
    or differ_only_in(a, b, :date)
    or differ_only_in(a, b, :total)
    or differ_only_in(a, b, :number)
}

// Whether it names the first higher or older receipt that its own is like, and the field that they
// differ in.
pub spec fn is_right(near: NearMatch, receipts: [Likeness], is_older: [Bool]) -> Bool {
  near.at < receipts.size
    and near.like < receipts.size
    and is_older.size == receipts.size
    and (near.like < near.at or is_older[near.like])
    and differ_only_in(receipts[near.like], receipts[near.at], near.difference)
    and every other in 0..near.like {
      if other < near.at or is_older[other] { not are_alike(receipts[other], receipts[near.at]) }
    }
}

// Returns a near match for each receipt that's like a higher or an older one, unless it
// `is_flagged` or `is_older` itself.
pub fn find(receipts: [Likeness], is_flagged: [Bool], is_older: [Bool]) -> List<NearMatch> {
  require is_flagged.size == receipts.size, is_older.size == receipts.size

  claim every near in result {
    is_right(near, receipts, is_older) and not is_flagged[near.at] and not is_older[near.at]
  }

  claim every at in 0..receipts.size {
    every other in 0..receipts.size {
      if (other < at or is_older[other])
          and are_alike(receipts[other], receipts[at])
          and not is_flagged[at]
          and not is_older[at] {
        any near in result { near.at == at }
      }
    }
  }

  // They're in order, and no receipt has two.
  claim every i in 1..result.size { result[i - 1].at < result[i].at }

  rivals = Field.all.map(difference => first_rival(receipts, is_older, difference))
  var matches = List<NearMatch>()
  for at in 0..receipts.size {
    invariant every near in matches {
      near.at < at
        and is_right(near, receipts, is_older)
        and not is_flagged[near.at]
        and not is_older[near.at]
    }

    if is_flagged[at] or is_older[at] { continue }
    if highest_rival(at, rivals) is some(near) { matches.push(near) }
  }

  matches
}

// `rivals` has what `first_rival` gives for each field, in the fields' order.
fn highest_rival(at: Size, rivals: [List<Size?>]) -> NearMatch? {
  var highest: NearMatch? = none
  for difference in Field.all {
    like = rivals[Int(difference)][at] else continue
    if like <= (highest?.like else like) { highest = NearMatch { at, like, difference } }
  }

  highest
}

// Returns for each receipt the first one that differs only in `difference`, and is either before
// it or older. An older one counts even if it's lower, since it gets no near match of its own.
fn first_rival(receipts: [Likeness], is_older: [Bool], difference: Field) -> List<Size?> {
  require is_older.size == receipts.size

  claim result.size == receipts.size
  claim every at, found in result {
    if found is some(like) {
      like < receipts.size
        and (like < at or is_older[like])
        and differ_only_in(receipts[like], receipts[at], difference)
    }
  }

  claim every at, found in result {
    every other in 0..receipts.size {
      if (other < at or is_older[other])
          and differ_only_in(receipts[other], receipts[at], difference) {
        found is some(like) and like <= other
      }
    }
  }

  higher = first_differing(receipts, difference)
  older = List.filled_by(receipts.size, at => Size(at)).filter(at => is_older[at])
  if older.is_empty() { return higher }

  // With the older ones put first, each of them is before every receipt.
  after_older = first_differing(older.map(at => receipts[at]) + receipts, difference)
  List.filled_by(receipts.size, at => {
    if higher[at] is some(like) { return some(like) }
    older.get(try after_older[older.size + at])
  })
}

spec fn is_first_differing(receipts: [Likeness], at: Int, found: Size?, difference: Field) -> Bool {
  (if found is some(like) {
    like < at and differ_only_in(receipts[like], receipts[at], difference)
  })
    and every other in 0..at {
      if differ_only_in(receipts[other], receipts[at], difference) {
        found is some(like) and like <= other
      }
    }
}

// Returns for each receipt the first one before it that differs only in `difference`.
fn first_differing(receipts: [Likeness], difference: Field) -> List<Size?> {
  claim result.size == receipts.size
  claim every at in 0..receipts.size { is_first_differing(receipts, at, result[at], difference) }

  match difference {
    :vendor | :date | :total => first_with_other_value(receipts, difference)
    :number => first_with_other_words(receipts)
  }
}

// A field that can have any other value in a receipt that's alike.
type Replaceable = Field where it is not :number

// An identity with one such field left out.
data Key { vendor: Text?, date: time.Date?, total: money.Cents?, number: Text }

fn key_without(identity: Identity, difference: Replaceable) -> Key {
  Key {
    vendor: if difference is :vendor { none } else { identity.vendor },
    date: if difference is :date { none } else { identity.date },
    total: if difference is :total { none } else { identity.total },
    number: identity.number,
  }
}

// Receipts that differ only in `difference` have the same key, and different identities.
fn first_with_other_value(receipts: [Likeness], difference: Replaceable) -> List<Size?> {
  claim result.size == receipts.size
  claim every at in 0..receipts.size { is_first_differing(receipts, at, result[at], difference) }

  // The answer is a key's first identity, or for a copy of that one, the first that isn't a copy.
  var first = Map<Key, Size>(), second = Map<Key, Size>(), found = List<Size?>()
  for at, receipt in receipts {
    invariant found.size == at
    invariant every done in 0..at { is_first_differing(receipts, done, found[done], difference) }

    invariant every key, top in first {
      top < at and key_without(receipts[top].identity, difference) == key
    }

    invariant every key, next in second {
      next < at
        and key_without(receipts[next].identity, difference) == key
        and first.get(key) is some(top)
        and receipts[top].identity != receipts[next].identity
    }

    invariant every done in 0..at {
      first.get(key_without(receipts[done].identity, difference)) is some(top)
        and top <= done
        and (receipts[top].identity == receipts[done].identity
          or (second.get(key_without(receipts[done].identity, difference)) is some(next)
            and next <= done))
    }

    key = key_without(receipt.identity, difference)
    top = first.get(key) else at
    if receipts[top].identity != receipt.identity {
      found.push(top)
      if not second.has(key) { second[key] = at }
    } else {
      found.push(second.get(key))
      first[key] = top
    }
  }

  found
}

// Whether `long` is `short` with more words after its number.
spec fn adds_words_to(long: Likeness, short: Identity) -> Bool {
  long.identity != short
    and long.identity.vendor == short.vendor
    and long.identity.date == short.date
    and long.identity.total == short.total
    and begins_with_number(long, short.number)
}

// The identities in `listed` that `receipt` adds words to. Only the `sizes` of their numbers are
// tried, since a number with very many words would otherwise be copied for each.
fn shorter_ones(receipt: Likeness, listed: Set<Identity>, sizes: Set<Size>) -> List<Identity> {
  proved require every identity in listed { sizes.has(identity.number.size) }
  claim every short: Identity {
    result.has(short) == (listed.has(short) and adds_words_to(receipt, short))
  }

  Identity { vendor, date, total, number } = receipt.identity
  var found = List<Identity>()
  for end in receipt.word_ends {
    first_words = number.first_bytes(end)
    if not sizes.has(first_words.size) { continue }

    short = Identity { vendor, date, total, number: first_words }
    if short != receipt.identity and listed.has(short) { found.push(short) }
  }

  found
}

// "80" is like both "80 (1)" and "80 (2)", which aren't alike, so no one key would do for numbers.
fn first_with_other_words(receipts: [Likeness]) -> List<Size?> {
  claim result.size == receipts.size
  claim every at in 0..receipts.size { is_first_differing(receipts, at, result[at], :number) }

  if receipts.all(receipt => receipt.word_ends.is_empty()) {
    return List.filled(receipts.size, none)
  }

  listed = Set.of(receipts.map(receipt => receipt.identity))
  sizes = Set.of(receipts.map(receipt => Size(receipt.identity.number.size)))

  // For each identity so far, the first receipt that has it, and the first that adds words to it.
  var first = Map<Identity, Size>(), first_longer = Map<Identity, Size>(), found = List<Size?>()
  for at, receipt in receipts {
    invariant found.size == at
    invariant every done in 0..at { is_first_differing(receipts, done, found[done], :number) }
    invariant every identity, top in first { top < at and receipts[top].identity == identity }
    invariant every done in 0..at {
      first.get(receipts[done].identity) is some(top) and top <= done
    }

    invariant every short, top in first_longer { top < at and adds_words_to(receipts[top], short) }
    invariant every done in 0..at {
      every short in listed {
        if adds_words_to(receipts[done], short) {
          first_longer.get(short) is some(top) and top <= done
        }
      }
    }

    shorter = shorter_ones(receipt, listed, sizes)
    like = min(
      first_longer.get(receipt.identity) else at,
      shorter.filter_map(short => first.get(short)).min() else at,
    )
    prove every other in 0..at {
      if adds_words_to(receipt, receipts[other].identity) {
        shorter.has(receipts[other].identity) and like <= other
      }
    }

    prove every other in 0..at {
      if adds_words_to(receipts[other], receipt.identity) { like <= other }
    }

    prove if like < at {
      adds_words_to(receipt, receipts[like].identity)
        or adds_words_to(receipts[like], receipt.identity)
    }

    found.push(if like < at { like } else { none })
    spec before = first_longer
    for index, short in shorter {
      invariant every key, top in before { first_longer.get(key) == some(top) }
      invariant every key, top in first_longer { top <= at and adds_words_to(receipts[top], key) }
      invariant every done in 0..index { first_longer.has(shorter[done]) }

      if not first_longer.has(short) { first_longer[short] = at }
    }

    if not first.has(receipt.identity) { first[receipt.identity] = at }
  }

  found
}
