// Reads the CSV file in which the clerk enters what couldn't be read, and says what it means for
// each item.

import csv
import system
import unicode
import ./code { Code }
import ./dates { DateOrder }
import ./finding { Finding, OwnText, Problem }
import ./line { plain_text, single_spaced }
import ./receipt { Field, Identity, Receipt }
import ./receipt_text { Rejection }

// What the rows for one code say. The receipts are in the file's order.
pub type Answer = set_aside | receipts(Receipts)
pub type Receipts = List<Receipt> where not it.is_empty()

pub type Entered { answers: Map<Code, Answer> = Map() }

pub fn Entered.new() -> Entered { Entered {} }

// Returns none if no row has the problem's code, or it has no code.
pub fn Entered.answer_for(self, problem: Problem) -> read Answer? {
  // Only an item is ever answered, and only by the rows with its own code.
  claim match problem {
    :rejected(_, own, _) | :no_receipt(own) | :unread_file(_, own) => result == @answers.get(own)
    :too_deep(_) | :damaged(_) => result is none
  }

  @answers.get(try problem.code())
}

pub fn Entered.sets_aside(self, item: Code) -> Bool {
  claim result == (@answers.get(item) == some(:set_aside))

  @answers.get(item) is some(:set_aside)
}

// The receipts that are entered for a finding. A passage takes its rows just once.
fn Entered.receipts_for(self, finding: Finding) -> [Receipt] {
  claim if finding.outcome is :problem(problem)
      and problem is not :rejected(_, _, false)
      and @answer_for(problem) is some(:receipts(receipts)) {
    result == receipts
  } else {
    result.is_empty()
  }

  :problem(problem) = finding.outcome else return []
  if problem.continues_passage() { return [] }
  if @answer_for(problem) is some(:receipts(receipts)) { receipts } else { [] }
}

// Whether one of `findings` is a receipt with this identity, or is entered as one.
spec fn Entered.is_given(self, identity: Identity, findings: [Finding]) -> Bool {
  any finding in findings {
    (finding.outcome is :receipt(found) and found.identity() == identity)
      or any other in @receipts_for(finding) { other.identity() == identity }
  }
}

spec fn findings_of(text: OwnText, all: [Finding]) -> [Finding] {
  if text.start <= text.end <= all.size { all[text.start..text.end] } else { [] }
}

// The entered receipts that should be listed for a finding in a submission that was `searched`.
pub spec fn Entered.due_for(self, finding: Finding, searched: [Finding]) -> [Receipt] {
  text = finding.beside else return @receipts_for(finding)
  @receipts_for(finding)
    .filter(found => not @is_given(found.identity(), findings_of(text, searched)))
}

spec fn Entered.are_identities_in(self, given: Set<Identity>, findings: [Finding]) -> Bool {
  every identity: Identity { given.has(identity) == @is_given(identity, findings) }
}

fn Entered.identities_in(self, findings: [Finding]) -> Set<Identity> {
  claim @are_identities_in(result, findings)

  var identities = Set<Identity>()
  for at, finding in findings {
    invariant @are_identities_in(identities, findings[..at])

    match finding.outcome {
      :receipt(found) => identities.add(found.identity())
      :problem(_) => identities.extend(@receipts_for(finding).map(found => found.identity()))
    }
  }

  identities
}

proof fn Entered.filters_agree(self, receipts: [Receipt], given: Set<Identity>, own: [Finding]) {
  require @are_identities_in(given, own)

  claim receipts.filter(found => not given.has(found.identity()))
    == receipts.filter(found => not @is_given(found.identity(), own))

  if not receipts.is_empty() { @filters_agree(receipts[..receipts.size - 1], given, own) }
}

// Returns the entered receipts to list in place of each of a submission's findings. A file's
// receipt is left out if the text that it's beside gives it too, since shops often send both. That
// text is looked up in what was `searched`.
pub fn Entered.listed_for(self, findings: [Finding], searched: [Finding]) -> List<List<Receipt>> {
  claim result.size == findings.size
  claim every at, finding in findings { result[at] == @due_for(finding, searched) }

  // Each text is gone through just once, since a message may have many files.
  var listed = List<List<Receipt>>(), texts = Map<OwnText, Set<Identity>>()
  for at, finding in findings {
    invariant listed.size == at
    invariant every done in 0..at { listed[done] == @due_for(findings[done], searched) }
    invariant every text, given in texts { @are_identities_in(given, findings_of(text, searched)) }

    receipts = @receipts_for(finding)
    if finding.beside is some(text) and not receipts.is_empty() {
      if not texts.has(text) { texts[text] = @identities_in(searched[text.start..text.end]) }
      given = texts[text]
      proof @filters_agree(receipts, given, findings_of(text, searched))
      listed.push(receipts.filter(found => not given.has(found.identity())))
    } else {
      listed.push(copy receipts)
    }
  }

  listed
}

pub const header: List<Text> = ["code", "vendor", "date", "total", "number"]

pub type Flaw =
  | not_csv(csv.ErrorKind)
  | wrong_header
  | wrong_cell_count(Size)
  | malformed_code(Text)
  | bad_receipt(Rejection)
  | repeated_receipt
  | none_and_receipt

// `number` is that of the line that the row starts on.
pub data BadLine { number: Int, flaw: Flaw }

// A spreadsheet puts no-break spaces in amounts and dates, as a mail does.
fn as_in_receipt(cell: Str) -> Text { single_spaced(plain_text(cell)) }

fn read_receipt(vendor: Str, date: Str, total: Str, number: Str, order: DateOrder) -> Receipt {
  missing = Field.all.filter(field => match field {
    :vendor => receipt.normalize(vendor).is_empty()
    :date => date.is_empty()
    :total => total.is_empty()
    :number => receipt.normalize(number).is_empty()
  })

  if not missing.is_empty() { fail Rejection.missing(missing) }

  Receipt {
    vendor,
    date: receipt_text.read_date(as_in_receipt(date), order),
    total: receipt_text.read_total(as_in_receipt(total)),
    number,
  }
}

// A row with no receipt sets its items aside.
type Row { code: Code, receipt: Receipt? }

fn read_row(cells: [Text], order: DateOrder) -> Row {
  [given, vendor, date, total, number] = cells else fail Flaw.wrong_cell_count(cells.size)
  row_code = Code.of(given) else fail Flaw.malformed_code(given)
  if vendor == "none" and cells[2..].all(cell => cell.is_empty()) {
    return Row { code: row_code, receipt: none }
  }

  found = read_receipt(vendor, date, total, number, order) catch e { fail Flaw.bad_receipt(e) }
  Row { code: row_code, receipt: found }
}

// `seen` has the receipts of the rows above.
fn Entered.add(edit self, row: Row, edit seen: Set<(Code, Identity)>) {
  found = row.receipt else {
    if @answers.get(row.code) is some(:receipts(_)) { fail Flaw.none_and_receipt }
    @answers[row.code] = :set_aside
    return
  }

  key = (row.code, found.identity())
  if seen.has(key) { fail Flaw.repeated_receipt }
  seen.add(key)

  edit answer = @answers.get(row.code) else {
    @answers[row.code] = :receipts([found])
    return
  }

  match edit answer {
    :set_aside => fail Flaw.none_and_receipt
    :receipts(receipts) => receipts.push(found)
  }
}

// Passes on the trimmed cells of each row that isn't empty. It goes a line at a time, so that a
// byte that isn't UTF-8 can't hide a bad line above it.
fn for_each_row(file: [u8], handle: fn([Text]) fails Flaw) {
  var rest = file
  var reader = csv.line_reader_with(csv.Options {
    leniency: csv.Leniency { quotes: :allow_bare, trim_around_quotes: true },
    max_row_bytes: system.no_limit,
  })

  while not rest.is_empty() or reader.is_mid_row() {
    end = rest.find('\n').map(at => at + 1) else rest.size
    step = if rest.is_empty() { reader.end() } else { reader.add_line(rest[..end]) }
    rest = rest[end..]
    match step {
      :need_input => {}
      :invalid(kind) => fail BadLine { number: reader.line, flaw: :not_csv(kind) }
      :row => {
        cells = reader.row.map(cell => copy unicode.trim(cell))
        if cells.all(cell => cell.is_empty()) { continue }

        handle(cells) catch flaw { fail BadLine { number: reader.line, flaw } }
      }
    }
  }
}

// Fails with the first bad line.
pub fn Entered.parse(file: [u8], order: DateOrder) -> Entered {
  var result = Entered.new(), seen = Set<(Code, Identity)>(), has_header = false
  for_each_row(file, cells => {
    if has_header {
      result.add(read_row(cells, order), edit seen)
    } else if cells != header {
      fail Flaw.wrong_header
    }

    has_header = true
  })

  if not has_header { fail BadLine { number: 1, flaw: :wrong_header } }

  result
}
