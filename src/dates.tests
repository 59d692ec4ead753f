import ./drawn_mail { RecentDate }

fn shown(text: Str, order: DateOrder) -> Text {
  parse_date(text, order).map(date => "{date}") else "none"
}

test "the usual ways to write a date all agree" {
  text = each(
    "2027-01-05",
    "2027/1/5",
    "2027-01-05T23:59:00-08:00",
    "5 Jan 2027",
    "05-JAN-27",
    "05.01.2027",
    "January 5, 2027 at 3:04 PM",
    "Tuesday, 5th of January 2027",
    "Jan. 5, 2027 3pm",
    "5 Jan 27 10:30",
  )
  expect shown(text, each(DateOrder.all)) == "2027-01-05"
}

test "the order only decides a date that's valid both ways" {
  expect shown("03/04/2027", :month_first) == "2027-03-04"
  expect shown("03/04/2027", :day_first) == "2027-04-03"
  expect shown(each("13/04/27", "04/13/27"), each(DateOrder.all)) == "2027-04-13"
}

test "an impossible or partial date isn't read" {
  text = each(
    "",
    "yesterday",
    "2027-02-29",
    "2027-13-01",
    "13/13/2027",
    "January 2027",
    "Jan 5 10:30",
    "Jan 5 - 10, 2027",
    "1/5/202",
    "5 Janitor 2027",
    "1/99999999999999999999/2027",
    "5 月 2027",
  )
  expect shown(text, each(DateOrder.all)) == "none"
}

test "any date reads back" (date: RecentDate, order: DateOrder) {
  year = date.year.zero_pad(4)
  month = time.month_names[date.month - 1]
  expect parse_date("{date}", order) == date
  expect parse_date("{month} {date.day}, {year}", order) == date
  expect parse_date("{date.day} {month} {year}", order) == date
  expect parse_date("{date.day}/{date.month}/{year}", :day_first) == date
  expect parse_date("{date.month}/{date.day}/{year}", :month_first) == date
}

test "an hour or the end of a range isn't taken for the year" {
  text = each("Jan 5, 10 AM", "5 Jan 11am", "Jan 5-10")
  expect shown(text, each(DateOrder.all)) == "none"
}

expect shown("05. 01. 2027", :month_first) == "2027-01-05"

type HourOrDay = Int where 1 <= it <= 31

test "a date is read whatever follows it, and never without its year" (
  date: RecentDate,
  number: HourOrDay,
) {
  month = time.month_names[date.month - 1]
  after = each("", " #am", ", # PM", " at # p.m.", " #h", " #:30", " #.30", "-#", " – #")
    .replace("#", number.zero_pad(2))
  without_year = each("{month} {date.day}", "{date.day} {month}")
  expect parse_date(without_year + after, :month_first) is none

  year = date.year.zero_pad(4)
  dot = each(".", ". ")
  with_year = each("{without_year} {year}", "{date.day}{dot}{date.month}{dot}{year}")
  expect parse_date(with_year + after, :month_first) == date
}

expect shown(each("Jan 5, 1030 hrs", "Jan 5, 2030 hrs"), :month_first) == "none"

type FourDigits = Int where 0 <= it <= 9999

test "four digits are only a year from 2000 to 2099, and never before hrs" (drawn: FourDigits) {
  number = each(Int(drawn), 1999, 2000, 2000 + drawn % 100, 2099, 2100)
  year = number.zero_pad(4)
  text = each("Jan 5, {year}", "5 Jan {year}", "05.01.{year}", "1/5/{year}", "{year}-01-05")
  expected: Text = if 2000 <= number <= 2099 { "{year}-01-05" } else { "none" }
  expect shown(text + each("", " 1030 hrs", " 10:30 hrs"), :month_first) == expected

  hours = each("Jan 5, {year}", "5 Jan {year}", "Jan 5, {year[..2]}") + each(" hrs", "hrs", " HRS.")
  expect shown(hours, :month_first) == "none"
}

expect shown("2027-01-05 hrs 10:30", :month_first) == "2027-01-05"
