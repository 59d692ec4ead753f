// Reads a date as a receipt gives it.

import time

// Which number comes first in a date such as 03/04/2027.
pub type DateOrder = month_first | day_first

const weekday_names: [Str; 7] = [
  "Monday", "Tuesday", "Wednesday", "Thursday", "Friday", "Saturday", "Sunday",
]

const digits = ascii_set("0123456789")
const letters = ascii_set_where(c => c is 'a'..='z' | 'A'..='Z')

// The position of the name that `word` spells out, or shortens to three or more letters.
fn find_name(names: [Str], word: Str) -> Size? {
  if word.size < 3 { return none }
  names.find_where(name => name.first_bytes(word.size).equals_no_case_ascii(word))
}

fn is_filler(word: Str) -> Bool {
  word.lower_ascii() is "st" | "nd" | "rd" | "th" | "of"
    or find_name(weekday_names, word) is not none
}

// The runs of digits and of letters that come before any time of day.
fn date_words(text: Str) -> List<Str> {
  (before_colon, minutes) = text.cut(':')
  date = if minutes is none { text } else { before_colon.trim_end_chars(digits) }

  var words = List<Str>(), at = 0
  while at < date.size {
    end = max(date.skip(at, digits), date.skip(at, letters))
    if end > at and not is_filler(date[at..end]) { words.push(date[at..end]) }
    at = max(end, at + 1)
  }

  words
}

fn date_of(year: Str, month: Str, day: Str) -> time.Date? {
  if year.size is not (2 | 4) { return none }

  century = if year.size == 2 { 2000 } else { 0 }
  month_number =
    find_name(time.month_names, month).map(index => index + 1) else month.parse_digits(10)
  time.Date.of(century + (try year.parse_digits(10)), try month_number, try day.parse_digits(10))
}

// Whether the two digits that are a date's third word are its year. The 10 isn't in "Jan 5, 10 AM",
// "Jan 5 - 10, 2027" or "Jan 5-10". `tight` is the date without spaces.
fn is_short_year(words: [Str], tight: Str) -> Bool {
  is_hour = (words.get(3) else "").lower_ascii() is "am" | "pm" | "a" | "p" | "h"
  ends_range =
    tight.contains("{words[1]}-{words[2]}") and not tight.contains("{words[0]}-{words[1]}")
  not (is_hour or ends_range or words[3..].any(word => word.parse_digits(10) is not none))
}

// `words` are those of `text`. `order` only decides a date that's valid both ways. One with dots is
// taken to be European.
fn date_in_any_year(text: Str, words: [Str], order: DateOrder) -> time.Date? {
  [first, second, third, ..] = words else return none
  if first.size == 4 and first.parse_digits(10) is not none { return date_of(first, second, third) }

  tight = text.replace(" ", "").replace("–", "-")
  if third.size == 2 and not is_short_year(words, tight) { return none }

  day_first = date_of(third, second, first)
  month_first = date_of(third, first, second)
  if order is :day_first or tight.contains("{first}.{second}.") {
    day_first else month_first
  } else {
    month_first else day_first
  }
}

// Whether `text` begins like a date, even if its year can't be right.
pub fn looks_like_date(text: Str) -> Bool {
  date_in_any_year(text, date_words(text), :month_first) is not none
}

// Reads the date that `text` begins with, such as 2027-01-05, "Tue, 5th Jan 2027 14:02" or 1/5/27.
pub fn parse_date(text: Str, order: DateOrder) -> time.Date? {
  claim if result is some(date) { 2000 <= date.year <= 2099 }

  words = date_words(text)
  date = try date_in_any_year(text, words, order)
  starts_with_year = words[0].size == 4 and words[0][0].is_digit()
  is_year_an_hour = not starts_with_year and (words.get(3) else "").equals_no_case_ascii("hrs")
  if is_year_an_hour or date.year is not 2000..=2099 { none } else { date }
}
