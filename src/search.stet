// Searches a message, and the messages attached to it, for receipts.

import system
import extra/mime { Part }
import ./code { Code }
import ./dates { DateOrder }
import ./files_only
import ./flowed
import ./html_text
import ./line { lines_of }
import ./passages
import ./place { Heading, Place }
import ./receipt { Receipt }
import ./receipt_text

// The search is recursive, and this many levels fit on the stack.
pub type Depth = Int where 0 <= it <= 10_000

// A submission is at depth 0, and a message that's attached to it is at depth 1.
pub data Settings { max_depth: Depth, date_order: DateOrder }

// Something that the clerk has to look at by hand.
pub type Problem =
  | rejected(receipt_text.Rejection, Code, is_first_in_passage: Bool)
  | too_deep(limit: Depth)
  | no_receipt(Code)
  | unread_file(content_type: Text, Code)
  | damaged(Text)

// A problem that has a code is called an item.
pub fn Problem.code(self) -> read Code? {
  match self {
    :rejected(_, found, _) | :no_receipt(found) | :unread_file(_, found) => found
    :too_deep(_) | :damaged(_) => none
  }
}

// Whether it's a rejected receipt whose passage has another one above it.
pub fn Problem.continues_passage(self) -> Bool { self is :rejected(_, _, false) }

pub type Outcome = receipt(Receipt) | problem(Problem)

// Where a message's own findings, from its text and inline forwards, are among its submission's.
pub data OwnText { start: Size, end: Size }

// What's found in a file is `beside` the text of the message that the file is directly attached to.
pub data Finding { place: Place, outcome: Outcome, beside: OwnText? = none }

pub fn Finding.code(self) -> Code? {
  :problem(problem) = @outcome else return none
  problem.code()
}

// The receipts that were read from the mail, and their places.
pub spec fn read_in(findings: [Finding]) -> [(Place, Receipt)] {
  findings.flat_map(finding => match finding.outcome {
    :receipt(receipt) => [(finding.place, receipt)]
    :problem(_) => []
  })
}

// The parser keeps its own limit on depth. It only says how much of a chain is parsed in one go.
const parser_limits = mime.Limits { max_header_bytes: system.no_limit, max_parts: system.no_limit }

fn problem_at(place: Place, take problem: Problem) -> Finding {
  Finding { place, outcome: :problem(problem) }
}

pub fn heading_of(headers: mime.Headers) -> Heading {
  senders = mime.parse_mailboxes_lossy(headers.get("from") else [])
  Heading {
    sender: senders.map(mailbox => mailbox.address).join(", "),
    subject: headers.get_text("subject") else "",
  }
}

fn is_message(headers: mime.Headers) -> Bool {
  headers.content_type() is "message/rfc822" | "message/global"
    or (headers.file_name() is some(name) and name.lower_ascii().ends_with(".eml"))
}

const url_ends = ascii_set("\"'>) \t\r\n")

// The Content-IDs of the pictures that a message's HTML shows, in lowercase.
fn shown_ids(message: Part) -> Set<Text> {
  var ids = Set<Text>()
  for part in message.body_parts("text/html") {
    if part.headers.content_type() != "text/html" { continue }

    for rest in part.text_lossy().lower_ascii().split_text("cid:")[1..] {
      id = rest[..rest.find_in(url_ends) else rest.size]
      ids.add(id.percent_decode() else id)
    }
  }

  ids
}

// A picture of this many bytes may be a pasted receipt, and a smaller one is taken for a logo.
const min_photo_bytes = 20_000

// Signatures, and the logos that a page shows, come with most mail and aren't worth reporting.
fn is_decoration(part: Part, shown: Set<Text>) -> Bool {
  headers = part.headers
  content_type = headers.content_type()
  is_embedded = headers.get_text("content-id") is some(id)
    and shown.has(id.trim_prefix("<").trim_suffix(">").lower_ascii())
    and not (headers.get("content-disposition") else []).lower_ascii().starts_with("attachment")
  is_logo = content_type.starts_with("image/")
    and is_embedded
    and part.decoded_body_lossy().size < min_photo_bytes
  content_type.ends_with("-signature") or is_logo
}

// Returns what follows a blank line or a ">From " line that was left above a message's header. The
// parser would take that header for text, and wouldn't decode what's below it.
fn after_stray_first_line(message: [u8]) -> [u8]? {
  (line, some(rest)) = message.cut('\n') else return none
  if not (line.trim().is_empty() or line.starts_with(">From ")) { return none }

  headers = mime.Headers.parse(rest)
  is_mime = headers.fields().any(field => field.name.lower_ascii().starts_with("content-"))
  if is_mime { rest } else { none }
}

// The bytes of the message that's attached as `part`.
fn decoded_message(part: Part) -> List<u8> {
  decoded = part.decoded_body_lossy()
  if after_stray_first_line(decoded) is some(rest) { return copy rest }

  decoded
}

// An attached message may still have the separator line of the mailbox that it was saved from.
fn without_separator(message: [u8]) -> [u8] {
  rest = message.strip_prefix("From ") else return message
  is_field = rest.trim_start().starts_with(":")
  if is_field { message } else { rest.cut('\n').1 else [] }
}

// The message that's attached as `part`, if the parser has been through all of its own parts.
fn parsed_message(part: Part) -> read Part? {
  if part.is_multipart or after_stray_first_line(part.body) is not none { return none }

  message = try part.parts.first()
  is_cut_off =
    message.attachments().any(inner => inner.headers.content_type().starts_with("multipart/"))
  if is_cut_off { none } else { message }
}

// Whether one of a message's own multiparts ends with no closing boundary. The parser only reports
// that for the outermost message.
fn is_truncated(part: Part) -> Bool {
  part.is_multipart and part.parts.any(inner => inner.end == part.end or is_truncated(inner))
}

// The attached messages inside `part` that have a stray first line, as the spans of their bytes.
fn spans_with_stray_first_line(part: Part) -> List<(Size, Size)> {
  is_parsed_message = not part.is_multipart and not part.parts.is_empty()
  if is_parsed_message and after_stray_first_line(part.body) is not none {
    return [(part.body_start, part.end)]
  }

  part.parts.flat_map(inner => spans_with_stray_first_line(inner))
}

// Whether the parser finds a stray line outside those messages. Each of them is parsed again
// without its first line, and reports its own damage then.
fn has_other_stray_line(bytes: [u8], message: Part) -> Bool {
  var others = List<u8>(), start = 0
  for (from, to) in spans_with_stray_first_line(message) {
    others.extend(bytes[start..from])
    start = to
  }

  others.extend(bytes[start..])
  mime.parse(others, parser_limits).1.has(:stray_line)
}

// U+FFFD stands for bytes that couldn't be decoded, and it doesn't count in an identity.
fn with_garbling_reported(take findings: List<Finding>) -> List<Finding> {
  reason = "a character of a vendor or a receipt number couldn't be decoded"
  garbled = findings.filter(finding => {
    finding.outcome is :receipt(found) and (found.vendor + found.number).contains("\u{fffd}")
  })

  findings + garbled.map(finding => problem_at(finding.place, :damaged(reason)))
}

fn has_setting(headers: mime.Headers, name: Str, value: Str) -> Bool {
  (headers.param_lossy("content-type", name) else "").equals_no_case_ascii(value)
}

fn read_passage(passage: passages.Passage, order: DateOrder) -> List<Finding> {
  var findings = List<Finding>(), passage_code: Code? = none
  for reading in receipt_text.read_receipts(passage.lines, order) {
    match reading {
      :receipt(receipt) =>
        findings.push(Finding { place: passage.place, outcome: :receipt(receipt) })
      :rejected(why) => {
        shared_code = passage_code else code.of_passage(passage.lines.map(line => line.text))
        findings.push(problem_at(passage.place, :rejected(why, shared_code, passage_code is none)))
        passage_code = shared_code
      }
    }
  }

  findings
}

fn read_text(part: Part, place: Place, order: DateOrder) -> List<Finding> {
  var findings = List<Finding>()
  _ = part.decoded_body_strict() catch e { findings.push(problem_at(place, :damaged(e.message))) }
  text = part.text_lossy()
  is_html = part.headers.content_type() == "text/html"
  lines = if is_html {
    html_text.to_lines(text)
  } else if has_setting(part.headers, "format", "flowed") {
    lines_of(flowed.unwrap(text, deletes_space: has_setting(part.headers, "delsp", "yes")))
  } else {
    lines_of(text)
  }

  for passage in passages.split(lines, place, may_wrap: not is_html) {
    findings.append(read_passage(passage, order))
  }

  findings
}

// Where each of a message's attachments begins and ends.
type Spans = Set<(Size, Size)>

// What one version of a text holds.
type Version { findings: List<Finding> = [], has_html: Bool = false }

// Either version may be a stub. A tie goes to the HTML, which is what the clerk sees.
fn Version.usefulness(self) -> (Int, Int, Bool) {
  (@findings.count(finding => finding.outcome is :receipt(_)), @findings.size, @has_html)
}

// The versions of a text are one claim, so only the best of them counts, or the last of equals. A
// part with a file name is left to be read as an attachment.
fn read_best_version(part: Part, attached: Spans, place: Place, order: DateOrder) -> Version {
  var best = Version {}
  if not part.is_multipart {
    for text in part.body_parts("text/plain") {
      if attached.has((text.body_start, text.end)) { continue }

      best.findings.append(read_text(text, place, order))
      best.has_html = text.headers.content_type() == "text/html"
    }

    return best
  }

  are_versions = part.headers.content_type() == "multipart/alternative"
  for inner in part.parts {
    version = read_best_version(inner, attached, place, order)
    if not are_versions {
      best.has_html = best.has_html or version.has_html
      best.findings.append(version.findings)
    } else if version.usefulness() >= best.usefulness() {
      best = version
    }
  }

  best
}

fn read_body(message: Part, place: Place, order: DateOrder) -> List<Finding> {
  attached = Set.of(message.attachments().map(part => (part.body_start, part.end)))
  with_garbling_reported(read_best_version(message, attached, place, order).findings)
}

fn read_file(part: Part, place: Place, order: DateOrder) -> List<Finding> {
  claim not result.is_empty()

  content_type = part.headers.content_type()
  if content_type is not ("text/plain" | "text/html") {
    return [problem_at(place, :unread_file(content_type, code.of_bytes(part.decoded_body_lossy())))]
  }

  findings = with_garbling_reported(read_text(part, place, order))
  if not findings.is_empty() { return findings }

  [problem_at(place, :no_receipt(code.of_bytes(part.decoded_body_lossy())))]
}

// Whether the search owes `finding` for `message`, which is at `depth`. It owes all that's in the
// message's own text, and whatever it owes for each attached message. Those come from the parser.
spec fn is_owed(
  finding: Finding,
  message: Part,
  place: Place,
  depth: Int,
  settings: Settings,
) -> Bool {
  decreases (settings.max_depth - depth, 1)

  read_body(message, place, settings.date_order).has(finding)
    or any index, part in message.attachments() {
      is_message(part.headers)
        and is_owed_for_attached(finding, part, index + 1, place, depth, settings)
    }
}

// An attached message is searched if it's within the limit, and is reported if it isn't.
spec fn is_owed_for_attached(
  finding: Finding,
  part: Part,
  number: Size,
  outer: Place,
  outer_depth: Int,
  settings: Settings,
) -> Bool {
  decreases (settings.max_depth - outer_depth, 0)

  place = place_of(part, number, outer)
  if outer_depth >= settings.max_depth {
    finding == Finding { place, outcome: :problem(:too_deep(settings.max_depth)) }
  } else if parsed_message(part) is some(message) {
    is_owed(finding, message, place, outer_depth + 1, settings)
  } else {
    is_owed(
      finding,
      mime.parse(decoded_message(part), parser_limits).0,
      place,
      outer_depth + 1,
      settings,
    )
  }
}

spec fn place_of(part: Part, number: Size, outer: Place) -> Place {
  headers = parsed_message(part)?.headers else mime.Headers.parse(decoded_message(part))
  outer.then(:attached(number, heading_of(headers)))
}

// What a submission holds. A message's own findings come before its attachments'.
pub data Found { findings: List<Finding>, files_only: files_only.Messages }

type Search {
  settings: Settings,
  findings: List<Finding> = [],
  files_only: files_only.Messages = Map(),
}

// Whether it has found something since `before`, and has lost nothing.
spec fn Search.has_added_to(self, before: Search) -> Bool {
  @settings == before.settings
    and before.findings.is_prefix_of(@findings)
    and @findings.size > before.findings.size
}

fn Search.report(edit self, place: Place, take problem: Problem) {
  @findings.push(problem_at(place, problem))
}

fn Search.parse_and_visit(edit self, bytes: [u8], place: Place, depth: Depth) {
  claim @has_added_to(old self)
  claim every finding: Finding {
    if is_owed(finding, mime.parse(bytes, parser_limits).0, place, depth, @settings) {
      @findings.has(finding)
    }
  }

  (message, flaws) = mime.parse(bytes, parser_limits)

  // What was too deep for the parser is parsed again, or reported, when the search gets to it.
  for flaw in flaws {
    invariant @has_added_to(old self) or identical(self, old self)

    if flaw is :too_deep or (flaw is :stray_line and not has_other_stray_line(bytes, message)) {
      continue
    }

    @report(place, :damaged("{flaw}"))
  }

  @visit(message, bytes, place, depth)
}

// `message` was parsed from `bytes`.
fn Search.visit(edit self, message: Part, bytes: [u8], place: Place, depth: Depth) {
  claim @has_added_to(old self)
  claim every finding: Finding {
    if is_owed(finding, message, place, depth, @settings) { @findings.has(finding) }
  }

  count_before = @findings.size
  @findings.append(read_body(message, place, @settings.date_order))
  own_text = OwnText { start: count_before, end: @findings.size }
  parts = message.attachments()
  shown = shown_ids(message)
  for index, part in parts {
    invariant @settings == old @settings and (old @findings).is_prefix_of(@findings)
    invariant @has_added_to(old self)
      or (@findings.size == count_before
        and not parts[..index].any(done => is_message(done.headers)))
    invariant every finding in read_body(message, place, @settings.date_order) {
      @findings.has(finding)
    }

    invariant every done in 0..index {
      every finding: Finding {
        if is_message(parts[done].headers)
            and is_owed_for_attached(finding, parts[done], done + 1, place, depth, @settings) {
          @findings.has(finding)
        }
      }
    }

    if is_message(part.headers) {
      @visit_attached(part, index + 1, place, depth)
    } else if not is_decoration(part, shown) {
      file_place = place.then(:file(index + 1, part.headers.file_name() else ""))
      in_file = read_file(part, file_place, @settings.date_order)
      @findings.append(in_file.map(finding => Finding { ..finding, beside: own_text }))
    }
  }

  if own_text.end > count_before or parts.any(part => is_message(part.headers)) { return }

  // The mailbox's reader has taken off a submission's separator line.
  own_bytes = if depth == 0 { bytes } else { without_separator(bytes) }
  in_files = @findings[count_before..]
  if in_files.is_empty() {
    @report(place, :no_receipt(code.of_message(own_bytes)))
  } else if in_files.all(finding => finding.code() is not none) {
    file_codes = in_files.filter_map(finding => finding.code())
    @files_only[@findings.size - 1] = files_only.Message { place, file_codes, bytes: own_bytes }
  }
}

fn Search.visit_attached(edit self, part: Part, number: Size, outer: Place, outer_depth: Depth) {
  claim @has_added_to(old self)
  claim every finding: Finding {
    if is_owed_for_attached(finding, part, number, outer, outer_depth, @settings) {
      @findings.has(finding)
    }
  }

  var decoded = List<u8>()
  parsed = parsed_message(part)
  if parsed is none { decoded = decoded_message(part) }

  headers = parsed?.headers else mime.Headers.parse(decoded)
  place = outer.then(:attached(number, heading_of(headers)))
  if outer_depth >= @settings.max_depth { return @report(place, :too_deep(@settings.max_depth)) }
  if parsed is some(message) {
    if is_truncated(message) {
      @report(place, :damaged("{mime.RecoverableError.missing_final_boundary}"))
    }

    return @visit(message, part.body, place, outer_depth + 1)
  }

  _ = part.decoded_body_strict() catch e { @report(place, :damaged(e.message)) }
  @parse_and_visit(decoded, place, outer_depth + 1)
}

// Returns the receipts and problems in a submission, and notes each message that has only files.
pub fn search(bytes: [u8], place: Place, settings: Settings) -> Found {
  // Every attached message is searched, down to the limit, and one that's deeper is reported.
  claim every finding: Finding {
    if is_owed(finding, mime.parse(bytes, parser_limits).0, place, 0, settings) {
      result.findings.has(finding)
    }
  }

  // No submission is passed over in silence.
  claim not result.findings.is_empty()

  var state = Search { settings }
  state.parse_and_visit(bytes, place, 0)
  Found { findings: take state.findings, files_only: take state.files_only }
}
