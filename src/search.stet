// Searches a message, and the messages attached to it, for receipts.

import extra/mime { Part }
import ./code
import ./contents { read_body, read_file }
import ./dates { DateOrder }
import ./decorations { is_decoration, shown_ids }
import ./files_only
import ./finding { Finding, OwnText, Problem, problem_at }
import ./messages {
  decoded_message, has_other_stray_line, heading_of, is_message, is_truncated, parsed_message,
  parser_limits, without_separator,
}
import ./place { Place }

// The search is recursive, and this many levels fit on the stack.
pub type Depth = Int where 0 <= it <= 10_000

// A submission is at depth 0, and a message that's attached to it is at depth 1.
pub data Settings { max_depth: Depth, date_order: DateOrder }

// What a submission holds. A message's own findings come before its attachments'.
pub data Found { findings: List<Finding>, files_only: files_only.Messages }

// Returns the receipts and problems in a submission, and notes each message that has only files.
pub fn search(bytes: [u8], place: Place, settings: Settings) -> Found {
  // Every attached message is searched, down to the limit, and one that's deeper is reported.
  claim every finding: Finding {
    if is_owed(finding, mime.parse(bytes, parser_limits).0, place, 0, settings) {
      result.findings.has(finding)
    }
  }

  // No submission is passed over in silence.
  claim not result.findings.is_empty()

  var state = Search { settings }
  state.parse_and_visit(bytes, place, 0)
  Found { findings: take state.findings, files_only: take state.files_only }
}

// Whether the search owes `finding` for `message`, which is at `depth`. It owes all that's in the
// message's own text, and whatever it owes for each attached message. Those come from the parser.
spec fn is_owed(
  finding: Finding,
  message: Part,
  place: Place,
  depth: Int,
  settings: Settings,
) -> Bool {
  decreases (settings.max_depth - depth, 1)

  read_body(message, place, settings.date_order).has(finding)
    or any index, part in message.attachments() {
      is_message(part.headers)
        and is_owed_for_attached(finding, part, index + 1, place, depth, settings)
    }
}

// An attached message is searched if it's within the limit, and is reported if it isn't.
spec fn is_owed_for_attached(
  finding: Finding,
  part: Part,
  number: Size,
  outer: Place,
  outer_depth: Int,
  settings: Settings,
) -> Bool {
  decreases (settings.max_depth - outer_depth, 0)

  place = place_of(part, number, outer)
  if outer_depth >= settings.max_depth {
    finding == Finding { place, outcome: :problem(:too_deep(settings.max_depth)) }
  } else if parsed_message(part) is some(message) {
    is_owed(finding, message, place, outer_depth + 1, settings)
  } else {
    is_owed(
      finding,
      mime.parse(decoded_message(part), parser_limits).0,
      place,
      outer_depth + 1,
      settings,
    )
  }
}

spec fn place_of(part: Part, number: Size, outer: Place) -> Place {
  headers = parsed_message(part)?.headers else mime.Headers.parse(decoded_message(part))
  outer.then(:attached(number, heading_of(headers)))
}

type Search {
  settings: Settings,
  findings: List<Finding> = [],
  files_only: files_only.Messages = Map(),
}

// Whether it has found something since `before`, and has lost nothing.
spec fn Search.has_added_to(self, before: Search) -> Bool {
  @settings == before.settings
    and before.findings.is_prefix_of(@findings)
    and @findings.size > before.findings.size
}

fn Search.report(edit self, place: Place, take problem: Problem) {
  @findings.push(problem_at(place, problem))
}

fn Search.parse_and_visit(edit self, bytes: [u8], place: Place, depth: Depth) {
  claim @has_added_to(old self)
  claim every finding: Finding {
    if is_owed(finding, mime.parse(bytes, parser_limits).0, place, depth, @settings) {
      @findings.has(finding)
    }
  }

  (message, flaws) = mime.parse(bytes, parser_limits)

  // What was too deep for the parser is parsed again, or reported, when the search gets to it.
  for flaw in flaws {
    if flaw is :too_deep or (flaw is :stray_line and not has_other_stray_line(bytes, message)) {
      continue
    }

    @report(place, :damaged("{flaw}"))
  }

  @visit(message, bytes, place, depth)
}

// `message` was parsed from `bytes`.
fn Search.visit(edit self, message: Part, bytes: [u8], place: Place, depth: Depth) {
  claim @has_added_to(old self)
  claim every finding: Finding {
    if is_owed(finding, message, place, depth, @settings) { @findings.has(finding) }
  }

  count_before = @findings.size
  @findings.append(read_body(message, place, @settings.date_order))
  own_text = OwnText { start: count_before, end: @findings.size }
  parts = message.attachments()
  shown = shown_ids(message)
  for index, part in parts {
    invariant @settings == old @settings and (old @findings).is_prefix_of(@findings)
    invariant @has_added_to(old self)
      or (@findings.size == count_before
        and not parts[..index].any(done => is_message(done.headers)))
    invariant every finding in read_body(message, place, @settings.date_order) {
      @findings.has(finding)
    }

    invariant every done in 0..index {
      every finding: Finding {
        if is_message(parts[done].headers)
            and is_owed_for_attached(finding, parts[done], done + 1, place, depth, @settings) {
          @findings.has(finding)
        }
      }
    }

    if is_message(part.headers) {
      @visit_attached(part, index + 1, place, depth)
    } else if not is_decoration(part, shown) {
      file_place = place.then(:file(index + 1, part.headers.file_name() else ""))
      in_file = read_file(part, file_place, @settings.date_order)
      @findings.append(in_file.map(finding => Finding { ..finding, beside: own_text }))
    }
  }

  // All that's owed has been found by now. This step keeps the proof quick.
  prove every finding: Finding {
    if is_owed(finding, message, place, depth, @settings) { @findings.has(finding) }
  }

  if own_text.end > count_before or parts.any(part => is_message(part.headers)) { return }

  // The mailbox's reader has taken off a submission's separator line.
  own_bytes = if depth == 0 { bytes } else { without_separator(bytes) }
  in_files = @findings[count_before..]
  if in_files.is_empty() {
    @report(place, :no_receipt(code.of_message(own_bytes)))
  } else if in_files.all(finding => finding.code() is not none) {
    file_codes = in_files.filter_map(finding => finding.code())
    @files_only[@findings.size - 1] = files_only.Message { place, file_codes, bytes: own_bytes }
  }
}

fn Search.visit_attached(edit self, part: Part, number: Size, outer: Place, outer_depth: Depth) {
  claim @has_added_to(old self)
  claim every finding: Finding {
    if is_owed_for_attached(finding, part, number, outer, outer_depth, @settings) {
      @findings.has(finding)
    }
  }

  var decoded = List<u8>()
  parsed = parsed_message(part)
  if parsed is none { decoded = decoded_message(part) }

  headers = parsed?.headers else mime.Headers.parse(decoded)
  place = outer.then(:attached(number, heading_of(headers)))
  if outer_depth >= @settings.max_depth { return @report(place, :too_deep(@settings.max_depth)) }
  if parsed is some(message) {
    if is_truncated(message) {
      @report(place, :damaged("{mime.RecoverableError.missing_final_boundary}"))
    }

    return @visit(message, part.body, place, outer_depth + 1)
  }

  _ = part.decoded_body_strict() catch e { @report(place, :damaged(e.message)) }
  @parse_and_visit(decoded, place, outer_depth + 1)
}
