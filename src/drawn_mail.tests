// Writes drawn receipts and forwards as mail, and says what a reader should find there. Nothing
// here calls the code that reads mail.

import time
import ./money { Cents }
import ./receipt { Identity }
import ./sample_mail { attached, base64_part, mail, multipart, text_part }

pub table Shop | title: Str   | retyped: Str     | key: Str {
  acme         | "Acme, Inc." | "ACME INC"       | "acmeinc"
  cafe         | "Café & Co"  | "cafe\u{301}-co" | "cafe\u{301}co"
  wine         | "Total Wine" | "total wine"     | "totalwine"
}

pub type RecentDate = time.Date where 2000 <= it.year <= 2099
pub data Sale { shop: Shop, date: RecentDate, total: Cents, number: u16 }

pub fn Sale.identity(self) -> Identity {
  Identity { vendor: @shop.key, date: @date, total: @total, number: "r{@number}" }
}

pub type Layout = colon | columns | bold | value_below

// How a shop lays its receipts out. `order` picks one of the 24 orders of the four fields.
pub data Style { order: u8, labels: [u8; 4], layout: Layout, is_retyped: Bool, has_items: Bool }

type Content = text(Text) | field(Text, Text, Layout) | gap
type Row { quote_depth: Size = 0, content: Content }

fn text_rows(text: Str) -> List<Row> {
  text.lines().map(line => Row { content: if line.is_empty() { :gap } else { :text(line) } })
}

fn pick(choices: Str, drawn: u8) -> Text {
  names = choices.split_text(", ")
  names[Int(drawn) % names.size]
}

fn receipt_rows(sale: Sale, style: Style) -> List<Row> {
  (units, cents) = (sale.total / 100, (sale.total % 100).zero_pad(2))
  month = time.month_names[sale.date.month - 1]
  values: List<Text> = if style.is_retyped {
    date = "{sale.date.day} {month} {sale.date.year.zero_pad(4)}"
    [sale.shop.retyped, date, "{units},{cents.trim_suffix("0")} EUR", "r{sale.number}"]
  } else {
    [sale.shop.title, "{sale.date}", "${units.with_commas()}.{cents}", "R-{sale.number}"]
  }

  labels = [
    "Vendor, MERCHANT, Sold by, Receipt from",
    "Date, Date paid, Order date",
    "Grand total, Total, Amount paid, Amount due",
    "Receipt number, Invoice no., Order ID",
  ]
  var rows = List<Row>(), left: List<Int> = [0, 1, 2, 3], order = Int(style.order)
  while not left.is_empty() {
    (choice, rest) = (order % left.size, order / left.size)
    field = left.remove(choice)
    order = rest
    if style.has_items { rows.append(text_rows("2 coffees  7.00\nSubtotal: 7.00")) }

    label = pick(labels[field], style.labels[field])
    rows.push(Row { content: :field(label, values[field], style.layout) })
  }

  rows
}

pub type Program = gmail | outlook | apple | thunderbird | date_first | mutt

pub table Language | from: Str | subject: Str | to: Str | date: Str | sent: Str {
  english          | "From"    | "Subject"    | "To"    | "Date"    | "Sent"
  french           | "De "     | "Objet "     | "À "    | "Date "   | "Envoyé "
  german           | "Von"     | "Betreff"    | "An"    | "Datum"   | "Gesendet"
  spanish          | "De"      | "Asunto"     | "Para"  | "Fecha"   | "Enviado el"
}

fn Hop.header_text(self, sender: Str) -> Text {
  (words, end) = (@language, if @is_double_spaced { "\n\n" } else { "\n" })
  from = "{words.from}: {sender}{end}"
  about = "{words.subject}: {@subject.text}{end}"
  to = "{words.to}: Bob <bob@x>{end}"
  date = "{words.date}: Wed, 6 Jan 2027 10:15{end}"
  match @program {
    :gmail => "---------- Forwarded message ---------\n" + from + date + about + to
    :outlook => from + "{words.sent}: January 6, 2027 10:15 AM{end}" + to + about
    :apple => "Begin forwarded message:\n\n" + from + about + date + to
    :thunderbird => "-------- Forwarded Message --------\n" + about + date + from + to
    :date_first => date + from + to + about
    :mutt => "----- Forwarded message from {sender} -----\n\n" + date + from + to + about
  }
}

// What a forwarder types. The labels in a summary or a signature outrank most receipts' own.
pub table Note | text: Str {
  nothing      | ""
  chat         | "Please pay this back.\nThanks, Ann"
  summary      | "Vendor: Mine\nDate: 2020-02-02\nGrand total: 99"
  signature    | "-- \nAnn Lee\nMerchant: Mine"
}

pub table Subject | text: Str {
  plain           | "Fwd: Lunch"
  like_a_receipt  | "Receipt #999, Total: 9.99"
  long            | "Fwd: Fwd: What we spent in Lisbon last week, with a copy of your receipt #999"
}

// One inline forward. A receipt of the forwarder's `own` takes the place of the note above.
pub data Hop {
  program: Program,
  language: Language,
  is_double_spaced: Bool,
  subject: Subject,
  is_quoted: Bool,
  above: Note,
  own: (Sale, Style)?,
  below: Note,
}

pub type Format = plain | flowed | html | both | text_file
pub type Wrapping = message | base64 | eml_file

pub type Sales = List<(Sale, Style)> where 1 <= it.size <= 3
pub type Hops = List<Hop> where it.size <= 4
pub type Wrappings = List<Wrapping> where it.size <= 3

// Some receipts in one text, forwarded inline and then as an attachment. Each list is innermost
// first.
pub data Drawn { sales: Sales, hops: Hops, format: Format, wrappings: Wrappings }

fn Drawn.rows(self) -> List<Row> {
  var rows = @sales.flat_map(((sale, style)) => receipt_rows(sale, style))
  for at, hop in @hops {
    rows = text_rows(hop.header_text("hop{at}@x") + "\n") + rows
    if hop.program is :mutt {
      rows.append(text_rows("\n----- End forwarded message -----"))
    }

    if hop.is_quoted {
      for edit row in rows { row.quote_depth += 1 }
    }

    // Nothing parts a note from an unquoted receipt above it, so its labels would be the receipt's.
    is_parted = hop.is_quoted or hop.program is :mutt
    below = if hop.below is :summary and not is_parted { Note.chat } else { hop.below }
    above = hop.own.map(((sale, style)) => receipt_rows(sale, style)) else text_rows(hop.above.text)
    rows = above + text_rows("\n") + rows + text_rows("\n" + below.text)
  }

  rows
}

fn wrapped(text: Str) -> List<Text> {
  if text.size <= 76 { return [text] }

  (line, rest) = text[..76].cut_last(' ')
  [line, (rest else "") + text[76..]]
}

fn as_plain(rows: [Row]) -> Text {
  rows
    .map(row => {
      quotes = "> ".repeat(row.quote_depth)
      line = match row.content {
        :gap => ""
        :text(text) => wrapped(text).join("\n{quotes}")
        :field(label, value, :colon) => "{label}: {value}"
        :field(label, value, :columns) => "{label} ....... {value}"
        :field(label, value, :bold) => "*{label}:* *{value}*"
        :field(label, value, :value_below) => "{label}:\n{quotes}{value}"
      }

      "{quotes}{line}\n"
    })
    .join("")
}

// Breaks each line after every word, as the narrowest window would.
fn as_flowed(rows: [Row]) -> Text {
  rows
    .map(row => {
      quotes = ">".repeat(row.quote_depth) + " "
      line = match row.content {
        :gap => ""
        :text(text) => text
        :field(label, value, _) => "{label}: {value}"
      }

      "{quotes}{if line == "-- " { line } else { line.replace(" ", " \n{quotes}") }}\n"
    })
    .join("")
}

fn escaped(text: Str) -> Text { text.replace("&", "&amp;").replace("<", "&lt;") }

// A page has margins in place of blank lines.
fn as_html(rows: [Row]) -> Text {
  var page = "", depth = 0
  for row in rows {
    page.add("<blockquote>".repeat(max(row.quote_depth - depth, 0)))
    page.add("</blockquote>".repeat(max(depth - row.quote_depth, 0)))
    depth = row.quote_depth
    page.add(match row.content {
      :gap => ""
      :text(text) => "<div>{escaped(text)}</div>"
      :field(label, value, :colon) => "{label}:\n{escaped(value)}<br>"
      :field(label, value, :columns) => "<table><tr><th>{label}<td>{escaped(value)}</table>"
      :field(label, value, :bold) => "<p><b>{label}:</b>&nbsp;<s>7</s>{escaped(value)}</p>"
      :field(label, value, :value_below) => "<dl><dt>{label}:<dd>{escaped(value)}</dl><br>"
    })
  }

  page
}

// The message's content, to go below a From and a Subject.
pub fn Drawn.part(self) -> Text {
  plain = as_plain(@rows())
  rich = "Content-Type: text/html; charset=utf-8\n\n{as_html(@rows())}\n"
  var part = match @format {
    :plain => text_part(plain)
    :flowed => "Content-Type: text/plain; charset=utf-8; format=flowed\n\n{as_flowed(@rows())}"
    :html => rich
    :both => multipart([text_part(plain), rich], "alternative")
    :text_file => multipart([base64_part("text/plain; name=r.txt", plain)])
  }

  for at, wrapping in @wrappings {
    message = mail("wrap{at}@x", "Fwd", part)
    part = multipart([
      text_part("See attached."),
      match wrapping {
        :message => attached(message)
        :base64 => base64_part("message/rfc822", message)
        :eml_file => base64_part("application/octet-stream; name=fwd.eml", message)
      },
    ])
  }

  part
}

// Swaps each sale for one of `sales`, so that copies are common.
pub fn Drawn.choose_from(edit self, sales: [Sale]) {
  for edit pair in @sales { pair.0 = sales[Int(pair.0.number) % sales.size] }
  for edit hop in @hops {
    if edit hop.own is some(pair) { pair.0 = sales[Int(pair.0.number) % sales.size] }
  }
}

// A receipt, and the lines of the report that lead to it from its submission.
pub data Expected { sale: Sale, style: Style, chain: List<Text> }

pub fn Drawn.expected(self) -> List<Expected> {
  var receipts = List<Expected>(), chain = List<Text>()
  for at in reverse 0..@wrappings.size {
    chain.push("> attachment 1: message from wrap{at}@x, \"Fwd\"")
  }

  if @format is :text_file { chain.push("> attachment 1: file \"r.txt\"") }
  for at, hop in reverse @hops {
    if hop.own is some((sale, style)) { receipts.push(Expected { sale, style, chain }) }
    chain.push("> inline: message from hop{at}@x, \"{hop.subject.text}\"")
  }

  receipts + @sales.map(((sale, style)) => Expected { sale, style, chain })
}

// What shops print around a receipt's fields. Each uses a label's word, but gives no field.
pub type Clutter =
  | menu(first: u8, links: u8)
  | heading(first: u8, gap: u8)
  | branch(label: u8, number: u16)
  | blank(label: u8, next: u8)

pub fn Clutter.text(self) -> Text {
  match self {
    :menu(first, links) => pick("Shop, STORE", first) + " | Help".repeat(1 + Int(links) % 4)
    :heading(first, gap) => [
      pick("Vendor, Seller, Store, Date, Total, Order #", first),
      "Item",
      "Price",
    ].join(pick("\t,  | ,     ", gap))
    :branch(label, number) => "{pick("Store: , Shop: #, Store\t, Merchant: ", label)}{number}"
    :blank(label, next) => pick("Vendor:, Store:, Receipt number:, Invoice no:", label)
      + "\n"
      + pick("Cashier: Bob, Till: 3, Notes:", next)
  }
}

// A receipt's text, with a line that repeats its total under a lesser label if `repeats_total`.
pub fn receipt_text(sale: Sale, style: Style, repeats_total: Bool) -> Text {
  again = "Amount: {sale.total / 100}.{(sale.total % 100).zero_pad(2)}\n"
  as_plain(receipt_rows(sale, style)) + if repeats_total { again } else { "" }
}
