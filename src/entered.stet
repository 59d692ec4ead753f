// Reads the CSV file in which the clerk enters what couldn't be read, and says what it means for
// each item.

import csv
import system
import unicode
import ./code { Code }
import ./dates { DateOrder }
import ./labels { Field }
import ./receipt { Identity, Receipt }
import ./receipt_text { Rejection }
import ./search { Finding, OwnText, Problem }

// What the rows for one code say. The receipts are in the file's order.
pub type Answer = set_aside | receipts(Receipts)
pub type Receipts = List<Receipt> where not it.is_empty()

pub type Entered { answers: Map<Code, Answer> = Map() }

pub fn Entered.new() -> Entered { Entered {} }

// Returns none if no row has the problem's code, or it has no code.
pub fn Entered.answer_for(self, problem: Problem) -> read Answer? {
  @answers.get(try problem.code())
}

// The receipts that take a problem's place. A passage takes its rows just once.
pub fn Entered.receipts_for(self, problem: Problem) -> [Receipt] {
  if problem.continues_passage() { return [] }
  if @answer_for(problem) is some(:receipts(receipts)) { receipts } else { [] }
}

fn Entered.given_by(self, finding: Finding) -> List<Receipt> {
  match finding.outcome {
    :receipt(found) => [found]
    :problem(problem) => copy @receipts_for(problem)
  }
}

// What a submission's texts give, read or entered. It only has those that are beside an entered
// receipt, and has each once, since a message may have many files.
pub type Texts { identities: Map<OwnText, Set<Identity>> }

pub fn Entered.texts_in(self, findings: [Finding]) -> Texts {
  var identities = Map<OwnText, Set<Identity>>()
  for finding in findings {
    if finding.beside is some(text)
        and finding.outcome is :problem(problem)
        and not @receipts_for(problem).is_empty()
        and not identities.has(text) {
      given = findings[text.start..text.end].flat_map(own => @given_by(own))
      identities[text] = Set.of(given.map(found => found.identity()))
    }
  }

  Texts { identities }
}

// Whether a file's entered receipt is also in the text that it's `beside`. Shops often send both.
pub fn Texts.give(self, found: Receipt, beside: OwnText?) -> Bool {
  beside is some(text) and @identities[text].has(found.identity())
}

pub const header: List<Text> = ["code", "vendor", "date", "total", "number"]

pub type Flaw =
  | not_csv(csv.ErrorKind)
  | wrong_header
  | wrong_cell_count(Size)
  | malformed_code(Text)
  | bad_receipt(Rejection)
  | repeated_receipt
  | none_and_receipt

// `number` is that of the line that the row starts on.
pub data BadLine { number: Int, flaw: Flaw }

// A spreadsheet puts no-break spaces in amounts and dates, as a mail does.
fn as_in_receipt(cell: Str) -> Text { labels.plain_line(cell).words().list().join(" ") }

fn read_receipt(vendor: Str, date: Str, total: Str, number: Str, order: DateOrder) -> Receipt {
  missing = Field.all.filter(field => match field {
    :vendor => receipt.normalize(vendor).is_empty()
    :date => date.is_empty()
    :total => total.is_empty()
    :number => receipt.normalize(number).is_empty()
  })

  if not missing.is_empty() { fail Rejection.missing(missing) }

  Receipt {
    vendor,
    date: receipt_text.read_date(as_in_receipt(date), order),
    total: receipt_text.read_total(as_in_receipt(total)),
    number,
  }
}

// A row with no receipt sets its items aside.
type Row { code: Code, receipt: Receipt? }

fn read_row(cells: [Text], order: DateOrder) -> Row {
  [given, vendor, date, total, number] = cells else fail Flaw.wrong_cell_count(cells.size)
  row_code = Code.of(given) else fail Flaw.malformed_code(given)
  if vendor == "none" and cells[2..].all(cell => cell.is_empty()) {
    return Row { code: row_code, receipt: none }
  }

  found = read_receipt(vendor, date, total, number, order) catch e { fail Flaw.bad_receipt(e) }
  Row { code: row_code, receipt: found }
}

// `seen` has the receipts of the rows above.
fn Entered.add(edit self, row: Row, edit seen: Set<(Code, Identity)>) {
  found = row.receipt else {
    if @answers.get(row.code) is some(:receipts(_)) { fail Flaw.none_and_receipt }
    @answers[row.code] = :set_aside
    return
  }

  key = (row.code, found.identity())
  if seen.has(key) { fail Flaw.repeated_receipt }
  seen.add(key)

  edit answer = @answers.get(row.code) else {
    @answers[row.code] = :receipts([found])
    return
  }

  match edit answer {
    :set_aside => fail Flaw.none_and_receipt
    :receipts(receipts) => receipts.push(found)
  }
}

// Passes on the trimmed cells of each row that isn't empty. It goes a line at a time, so that a
// byte that isn't UTF-8 can't hide a bad line above it.
fn for_each_row(file: [u8], handle: fn([Text]) fails Flaw) {
  var rest = file
  var reader = csv.line_reader_with(csv.Options {
    leniency: csv.Leniency { quotes: :allow_bare, trim_around_quotes: true },
    max_row_bytes: system.no_limit,
  })

  while not rest.is_empty() or reader.is_mid_row() {
    end = rest.find('\n').map(at => at + 1) else rest.size
    step = if rest.is_empty() { reader.end() } else { reader.add_line(rest[..end]) }
    rest = rest[end..]
    match step {
      :need_input => {}
      :invalid(kind) => fail BadLine { number: reader.line, flaw: :not_csv(kind) }
      :row => {
        cells = reader.row.map(cell => copy unicode.trim(cell))
        if cells.all(cell => cell.is_empty()) { continue }

        handle(cells) catch flaw { fail BadLine { number: reader.line, flaw } }
      }
    }
  }
}

// Fails with the first bad line.
pub fn parse(file: [u8], order: DateOrder) -> Entered {
  var result = Entered.new(), seen = Set<(Code, Identity)>(), has_header = false
  for_each_row(file, cells => {
    if has_header {
      result.add(read_row(cells, order), edit seen)
    } else if cells != header {
      fail Flaw.wrong_header
    }

    has_header = true
  })

  if not has_header { fail BadLine { number: 1, flaw: :wrong_header } }

  result
}
