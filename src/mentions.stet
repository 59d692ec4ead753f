// Finds the labelled values in a text's lines.

import ./cells { Cell, cells_of }
import ./doubts { Placing, Sighting }
import ./labels { Labelled, has_letter, split_label, starts_field, value_in, without_address }
import ./line { Line, single_spaced }
import ./receipt { Field }

// A receipt may give a field under several labels. The lowest rank is the one that counts. A
// doubtful mention seems to give its field, but its value can't be relied on. Its position is that
// of its label's cell.
pub data Mention { field: Field, rank: Size, value: Text, is_doubtful: Bool, position: Size }

// Whether it's a total whose label ranks below "Total".
pub fn Mention.is_lesser_total(self) -> Bool {
  @field is :total and @rank > labels.plain_total_rank
}

pub fn find_mentions(lines: [Line]) -> List<Mention> { mentions_in(cells_of(lines)) }

// Returns the mentions in the order that they're written.
pub fn mentions_in(cells: [Cell]) -> List<Mention> {
  var mentions = List<Mention>()
  for at in 0..cells.size {
    if mention_at(cells, at) is some(mention) { mentions.push(mention) }
  }

  mentions
}

fn mention_at(cells: [Cell], at: Size) -> Mention? {
  var found = try split_label(cells[at].line.text)
  field = found.label.field
  placing = placing_of(found, cells[at..])
  if placing is not :beside {
    found.value = single_spaced(value_in(field, cells[at + 1].line.text))
  }

  // The top of a stack may be another label's value, so its form says nothing.
  fit = found.fit()
  if fit is :not_a_field and placing is not :stacked { return none }

  value = without_address(found.value)
  sighting = Sighting { field, value, fit, has_colon: found.has_colon, placing, cells: cells[at..] }
  Mention {
    field,
    rank: rank_of(found, placing),
    value: if found.label.style is :phrase { before_next_sentence(value) } else { value },
    is_doubtful: sighting.is_doubtful(),
    position: at,
  }
}

// `cells` begin with the one in which the label was `found`.
fn placing_of(found: Labelled, cells: [Cell]) -> Placing {
  [own, next, ..] = cells else return :beside
  if not found.value.is_empty() { return :beside }
  if own.line.ends_stack {
    return if starts_field(next.line.text) { :beside } else { :stacked }
  }

  if is_value_below(found.label.field, next.line.text) { :below } else { :beside }
}

// Whether the cell below a label is its value, and not what follows a label that was left blank.
// A date or a total that's wrongly taken can't be read, but any words would pass for the others.
fn is_value_below(field: Field, below: Str) -> Bool {
  written = value_in(field, below)
  value = without_address(written)
  not starts_field(below) and match field {
    :date | :total => true
    :vendor => not value.has(':')
    :number => not value.has(':')
      and (value.bytes.any(byte => byte.is_digit()) or value == value.upper_ascii())
  }
}

// "Store: 0421" is a branch and "Shop | Help" is a menu, unless nothing else names the vendor.
fn rank_of(found: Labelled, placing: Placing) -> Size {
  is_branch = placing is not :stacked and not has_letter(found.value)
  is_menu = found.label.text is "shop" | "store" and not found.has_colon
  is_last_resort = found.label.field is :vendor and (is_branch or is_menu)
  if is_last_resort { labels.last_vendor_rank } else { found.label.rank }
}

const sentence_marks = ascii_set(".!,")

const sentence_openers: List<Text> = """
  we we're we'll you you're your it it's this here here's below if please thank thanks see come have
  """.words()
  .map(word => copy word)

// The name that follows a phrase ends where the next sentence begins. A point alone doesn't show
// that, as in "St. John's".
fn before_next_sentence(value: Str) -> Text {
  words = value.words().list()
  for at in 1..words.size {
    if sentence_marks.has(words[at - 1][words[at - 1].size - 1])
        and sentence_openers.has(words[at].lower_ascii().replace("’", "'")) {
      return words[..at].join(" ").trim_end_chars(sentence_marks)
    }
  }

  value.trim_suffix("!")
}
