// Reads what a message holds itself, which is its text and its files.

import extra/mime { Part }
import ./code { Code }
import ./dates { DateOrder }
import ./finding { Finding, problem_at }
import ./flowed
import ./html_text
import ./line { lines_of }
import ./passages
import ./place { Place }
import ./receipt_text

// Reads a message's own text, with its inline forwards.
pub fn read_body(message: Part, place: Place, order: DateOrder) -> List<Finding> {
  attached = Set.of(message.attachments().map(part => (part.body_start, part.end)))
  with_garbling_reported(read_best_version(message, attached, place, order).findings)
}

// A file that can't be read, or has no receipt, is an item.
pub fn read_file(part: Part, place: Place, order: DateOrder) -> List<Finding> {
  claim not result.is_empty()

  content_type = part.headers.content_type()
  if content_type is not ("text/plain" | "text/html") {
    return [problem_at(place, :unread_file(content_type, code.of_bytes(part.decoded_body_lossy())))]
  }

  findings = with_garbling_reported(read_text(part, place, order))
  if not findings.is_empty() { return findings }

  [problem_at(place, :no_receipt(code.of_bytes(part.decoded_body_lossy())))]
}

// U+FFFD stands for bytes that couldn't be decoded, and it doesn't count in an identity.
fn with_garbling_reported(take findings: List<Finding>) -> List<Finding> {
  reason = "a character of a vendor or a receipt number couldn't be decoded"
  garbled = findings.filter(finding => {
    finding.outcome is :receipt(found) and (found.vendor + found.number).contains("\u{fffd}")
  })

  findings + garbled.map(finding => problem_at(finding.place, :damaged(reason)))
}

// Where each of a message's attachments begins and ends.
type Spans = Set<(Size, Size)>

// What one version of a text holds.
type Version { findings: List<Finding> = [], has_html: Bool = false }

// Either version may be a stub. A tie goes to the HTML, which is what the clerk sees.
fn Version.usefulness(self) -> (Int, Int, Bool) {
  (@findings.count(finding => finding.outcome is :receipt(_)), @findings.size, @has_html)
}

// The versions of a text are one claim, so only the best of them counts, or the last of equals. A
// part with a file name is left to be read as an attachment.
fn read_best_version(part: Part, attached: Spans, place: Place, order: DateOrder) -> Version {
  var best = Version {}
  if not part.is_multipart {
    for text in part.body_parts("text/plain") {
      if attached.has((text.body_start, text.end)) { continue }

      best.findings.append(read_text(text, place, order))
      best.has_html = text.headers.content_type() == "text/html"
    }

    return best
  }

  are_versions = part.headers.content_type() == "multipart/alternative"
  for inner in part.parts {
    version = read_best_version(inner, attached, place, order)
    if not are_versions {
      best.has_html = best.has_html or version.has_html
      best.findings.append(version.findings)
    } else if version.usefulness() >= best.usefulness() {
      best = version
    }
  }

  best
}

fn read_text(part: Part, place: Place, order: DateOrder) -> List<Finding> {
  var findings = List<Finding>()
  _ = part.decoded_body_strict() catch e { findings.push(problem_at(place, :damaged(e.message))) }
  text = part.text_lossy()
  is_html = part.headers.content_type() == "text/html"
  lines = if is_html {
    html_text.to_lines(text)
  } else if has_setting(part.headers, "format", "flowed") {
    lines_of(flowed.unwrap(text, deletes_space: has_setting(part.headers, "delsp", "yes")))
  } else {
    lines_of(text)
  }

  for passage in passages.split(lines, place, may_wrap: not is_html) {
    findings.append(read_passage(passage, order))
  }

  findings
}

fn has_setting(headers: mime.Headers, name: Str, value: Str) -> Bool {
  (headers.param_lossy("content-type", name) else "").equals_no_case_ascii(value)
}

fn read_passage(passage: passages.Passage, order: DateOrder) -> List<Finding> {
  var findings = List<Finding>(), passage_code: Code? = none
  for reading in receipt_text.read_receipts(passage.lines, order) {
    match reading {
      :receipt(receipt) =>
        findings.push(Finding { place: passage.place, outcome: :receipt(receipt) })
      :rejected(why) => {
        shared_code = passage_code else code.of_passage(passage.lines.map(line => line.text))
        findings.push(problem_at(passage.place, :rejected(why, shared_code, passage_code is none)))
        passage_code = shared_code
      }
    }
  }

  findings
}
