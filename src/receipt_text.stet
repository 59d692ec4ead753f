// Puts the labelled values of one passage together into receipts. It goes by their labels' ranks
// and their order, and rejects a passage whose best values disagree or are in doubt. Some layouts
// still mislead it, as README.md's limits say.

import time
import ./cells { cells_of }
import ./dates { DateOrder }
import ./line { Line }
import ./mentions { Mention, find_mentions, mentions_in }
import ./money
import ./receipt { Field, Receipt }
import ./unknown_totals { UnknownTotal, unknown_totals_in }

pub type Rejection =
  | missing(List<Field>)
  | conflicting(Field, Text, Text)
  | doubtful(Field, Text)
  | bad_date(Text)
  | bad_total(Text, money.AmountError)

pub type Reading = receipt(Receipt) | rejected(Rejection)

fn is_enough_for_two(mentions: [Mention]) -> Bool {
  Field.all.all(field => mentions.count(mention => mention.field == field) > 1)
}

// A doubt is settled by a clear mention whose label is as good, unless that may be another
// receipt's.
fn without_settled_doubts(mentions: [Mention]) -> List<Mention> {
  claim every mention in result { mentions.has(mention) }
  claim every mention in mentions { result.any(kept => kept.field == mention.field) }

  if is_enough_for_two(mentions) { return copy mentions }

  var clear = Map<Field, Size>()
  for mention in mentions {
    if not mention.is_doubtful {
      clear[mention.field] = min(mention.rank, clear.get(mention.field) else mention.rank)
    }
  }

  mentions.filter(mention => {
    not (mention.is_doubtful and clear.get(mention.field) is some(rank) and rank <= mention.rank)
  })
}

// Keeps each field's mentions of its best rank. If there's enough for two receipts, it keeps every
// vendor, so that one shop's labels can't hide another shop's receipt.
fn best_mentions(mentions: [Mention]) -> List<Mention> {
  claim every mention in result { mentions.has(mention) }

  may_be_two = is_enough_for_two(mentions)
  var best = Map<Field, Size>()
  for mention in mentions {
    edit rank = best.get_or_insert(mention.field, mention.rank)
    rank = min(rank, mention.rank)
  }

  mentions.filter(
    mention => mention.rank == best[mention.field] or (may_be_two and mention.field is :vendor)
  )
}

fn missing_fields(mentions: [Mention]) -> List<Field> {
  Field.all.filter(field => not mentions.any(mention => mention.field == field))
}

// Whether the mentions are one or more whole receipts, one after another.
fn are_whole_receipts(mentions: [Mention]) -> Bool {
  not mentions.is_empty()
    and mentions.chunks(Field.all.size).all(chunk => missing_fields(chunk).is_empty())
}

// Whether each receipt gives its fields in the same order. If they don't, a field that one receipt
// repeats could pass for the next one's.
fn are_laid_out_alike(mentions: [Mention]) -> Bool {
  fields = mentions.map(mention => mention.field)
  fields.chunks(Field.all.size).all(chunk => chunk == fields.first_items(Field.all.size))
}

// Whether the mentions can be cut in two, with all four fields on each side.
fn can_be_cut_in_two(mentions: [Mention]) -> Bool {
  var seen = Set<Field>()
  for at, mention in mentions {
    seen.add(mention.field)
    if seen.size == Field.all.size { return missing_fields(mentions[at + 1..]).is_empty() }
  }

  false
}

// A total is enough. A date, a shop or a number alone turns up in ordinary notes.
fn looks_like_receipt(mentions: [Mention]) -> Bool {
  missing = missing_fields(mentions)
  not missing.has(:total) or missing.size < Field.all.size - 1
}

// Reads a field, which has to mean the same each time that it's given.
fn read_field<T: Equal, E>(
  mentions: [Mention],
  field: Field,
  read: fn(Str) -> T fails E | Rejection,
) -> Text? fails E | Rejection {
  claim if succeeds and result is some(value) {
    any mention in mentions { mention.field == field and mention.value == value }
  }

  if mentions.first_where(mention => mention.field == field and mention.is_doubtful)
      is some(doubt) {
    fail Rejection.doubtful(field, doubt.value)
  }

  first = try mentions.first_where(mention => mention.field == field)
  meaning = read(first.value)
  for mention in mentions {
    if mention.field == field and read(mention.value) != meaning {
      fail Rejection.conflicting(field, first.value, mention.value)
    }
  }

  first.value
}

pub fn read_total(text: Str) -> money.Cents {
  money.parse_total(text) catch e { fail Rejection.bad_total(text, e) }
}

pub fn read_date(text: Str, order: DateOrder) -> time.Date {
  dates.parse_date(text, order) else fail Rejection.bad_date(text)
}

// Whether each of the receipt's fields is what one of the mentions says.
spec fn is_stated(found: Receipt, mentions: [Mention], order: DateOrder) -> Bool {
  (any mention in mentions { mention.field is :vendor and mention.value == found.vendor })
    and (any mention in mentions { mention.field is :number and mention.value == found.number })
    and (any mention in mentions {
      mention.field is :date and dates.parse_date(mention.value, order) == some(found.date)
    })
    and (any mention in mentions {
      mention.field is :total
        and money.parse_total(mention.value) returns cents
        and cents == found.total
    })
}

fn assemble(mentions: [Mention], order: DateOrder) -> Receipt {
  claim if succeeds { is_stated(result, mentions, order) }

  fields = (
    read_field(mentions, :total, text => read_total(text)),
    read_field(mentions, :date, text => read_date(text, order)),
    read_field(mentions, :vendor, text => receipt.normalize(text)),
    read_field(mentions, :number, text => receipt.normalize(text)),
  )
  (some(total), some(date), some(vendor), some(number)) =
    fields else fail Rejection.missing(missing_fields(mentions))

  Receipt { vendor, date: read_date(date, order), total: read_total(total), number }
}

fn read_one(mentions: [Mention], order: DateOrder) -> Reading {
  :receipt(assemble(mentions, order) catch rejection { return :rejected(rejection) })
}

// Rejects a receipt whose total has a lesser label, if an unknown Total gives more.
fn unless_understated(
  take reading: Reading,
  mentions: [Mention],
  unknown: [UnknownTotal],
) -> Reading {
  if reading is :receipt(found)
      and mentions.first_where(mention => mention.field is :total) is some(given)
      and given.is_lesser_total()
      and unknown.first_where(other => money.has_decimals_and_exceeds(other.value, found.total))
        is some(larger) {
    return :rejected(
      if larger.position < given.position {
        :conflicting(:total, larger.value, given.value)
      } else {
        :conflicting(:total, given.value, larger.value)
      }
    )
  }

  reading
}

// The unknown totals of the receipt whose mentions begin at `first`. One that's between two
// receipts is the upper one's, and the lower one's too if that begins with its total.
fn totals_beside(mentions: [Mention], first: Size, unknown: [UnknownTotal]) -> [UnknownTotal] {
  start = if first == 0 {
    0
  } else if mentions[first].field is :total {
    mentions[first - 1].position + 1
  } else {
    mentions[first].position
  }

  rest = unknown[unknown.partition_point(total => total.position < start)..]
  next = mentions.get(first + Field.all.size) else return rest
  rest[..rest.partition_point(total => total.position < next.position)]
}

fn read_each(mentions: [Mention], unknown: [UnknownTotal], order: DateOrder) -> List<Reading> {
  claim result.is_empty() == mentions.is_empty()
  claim every reading in result {
    if reading is :receipt(found) { is_stated(found, mentions, order) }
  }

  List.filled_by(mentions.size.ceil_div(Field.all.size), at => {
    first = at * Field.all.size
    own = mentions[first..].first_items(Field.all.size)
    unless_understated(read_one(own, order), own, totals_beside(mentions, first, unknown))
  })
}

fn read_mentions(mentions: [Mention], unknown: [UnknownTotal], order: DateOrder) -> List<Reading> {
  claim not result.is_empty()
  claim every reading in result {
    if reading is :receipt(found) { is_stated(found, mentions, order) }
  }

  // This comes before the ranking, since each shop has its own labels.
  if are_whole_receipts(mentions) { return read_each(mentions, unknown, order) }

  best = best_mentions(mentions)
  if best.size > Field.all.size and are_whole_receipts(best) and are_laid_out_alike(best) {
    return read_each(best, unknown, order)
  }

  // If these are two receipts, the ranking hid the one with worse labels. So every label has to
  // agree.
  var reading = read_one(best, order)
  if reading is :receipt(_) and can_be_cut_in_two(mentions) { reading = read_one(mentions, order) }

  [unless_understated(reading, best, unknown)]
}

// One side of a cut may be a receipt if it has this many fields, including a total.
const min_side_fields = 3

// The mention `at` a position, as a candidate for a side's best total. The least is the best, so
// among equal labels, one that agrees with the receipt's total can't hide one that doesn't.
data Candidate { rank: Size, is_doubtful: Bool, agrees: Bool, at: Size }

Candidate is Ordered

// After each of `candidates`, the best total so far, if there's enough so far for a receipt.
fn running_best(candidates: [Candidate], mentions: [Mention]) -> List<Candidate?> {
  var so_far = List<Candidate?>(), fields = Set<Field>(), best: Candidate? = none
  for candidate in candidates {
    field = mentions[candidate.at].field
    fields.add(field)
    if field is :total and candidate <= (best else candidate) { best = candidate }
    so_far.push(if fields.size >= min_side_fields { best } else { none })
  }

  so_far
}

// Finds the first cut that shows two receipts in mentions that were read as one, for `total`.
fn conflict_across_cut(mentions: [Mention], total: money.Cents) -> Rejection? {
  if mentions.size < 2 * min_side_fields { return none }

  candidates = List.filled_by(mentions.size, at => Candidate {
    rank: mentions[at].rank,
    is_doubtful: mentions[at].is_doubtful,
    agrees: mentions[at].field is :total and money.amount_of(mentions[at].value) == some(total),
    at,
  })

  above = running_best(candidates, mentions)
  below = running_best(candidates.reversed(), mentions).reversed()
  for cut in 1..mentions.size {
    if above[cut - 1] is some(upper)
        and below[cut] is some(lower)
        and upper.agrees != lower.agrees {
      return :conflicting(:total, mentions[upper.at].value, mentions[lower.at].value)
    }
  }

  none
}

// `lines` are from `Line.plain`.
pub fn read_receipts(lines: [Line], order: DateOrder) -> List<Reading> {
  spec given = find_mentions(lines)

  // No field is made up or changed on its way into a receipt.
  claim every reading in result {
    if reading is :receipt(found) { is_stated(found, given, order) }
  }

  // A passage that gives a total is read or rejected, and never passed over.
  claim if given.any(mention => mention.field is :total) { not result.is_empty() }

  cells = cells_of(lines)
  written = mentions_in(cells)
  mentions = without_settled_doubts(written)
  if not looks_like_receipt(mentions) { return [] }

  has_lesser_total = mentions.any(mention => mention.is_lesser_total())
  unknown = if has_lesser_total { unknown_totals_in(cells) } else { List<UnknownTotal>() }
  readings = read_mentions(mentions, unknown, order)

  // The doubts count here, since what settled one may be the other receipt's.
  if readings is [:receipt(found)] and conflict_across_cut(written, found.total) is some(conflict) {
    return [:rejected(conflict)]
  }

  readings
}
