// Writes what the clerk reads. Anything that came from the mail is made safe to show in a terminal.

import printf
import unicode
import zone
import ./audit { Audit, Claim }
import ./entered
import ./finding { Problem }
import ./money
import ./near_matches { NearMatch }
import ./place { Heading, Place, Step }
import ./receipt_text { Rejection }
import ./recent { Recent, RecentGroup }
import ./submissions { Submission }

// One long value would otherwise widen every row of the table.
const max_cell_width = 100

fn sender_text(sender: Str) -> Str {
  if sender.is_empty() { "(unknown sender)" } else { sender }
}

fn heading_text(heading: Heading) -> Text { "{sender_text(heading.sender)}, \"{heading.subject}\"" }

fn step_text(step: Step) -> Text {
  match step {
    :submitted(heading) => "submitted by {heading_text(heading)}"
    :attached(number, heading) => "> attachment {number}: message from {heading_text(heading)}"
    :forwarded_inline(heading) => "> inline: message from {heading_text(heading)}"
    :file(number, "") => "> attachment {number}: unnamed file"
    :file(number, name) => "> attachment {number}: file \"{name}\""
  }
}

fn rejection_text(rejection: Rejection) -> Text {
  match rejection {
    :missing(fields) => "it has no {fields.map(field => field.title).join(", no ")}"
    :conflicting(field, a, b) => "it gives the {field.title} as both \"{a}\" and \"{b}\""
    :doubtful(field, text) => "it isn't clear that \"{text}\" is the {field.title}"
    :bad_date(text) => "\"{text}\" can't be read as a date"
    :bad_total(text, error) => "the total \"{text}\" {error.message}"
  }
}

fn problem_text(problem: Problem) -> Text {
  match problem {
    :rejected(rejection, _, _) => "receipt rejected: {rejection_text(rejection)}"
    :too_deep(limit) => "not searched: this message is deeper than --max-depth {limit}"
    :no_receipt(_) => "no receipt found"
    :unread_file(content_type, _) => "not searched: can't read {content_type}"
    :damaged(reason) => "damaged, so a receipt may be missing or wrong: {reason}"
  }
}

pub fn bad_line_text(bad: entered.BadLine) -> Text {
  reason: Text = match bad.flaw {
    :not_csv(kind) => "{kind.message()}"
    :wrong_header => "the header has to be {entered.header.join(",")}"
    :wrong_cell_count(count) =>
      "it has {count.with_noun("cell", "cells")}, and not {entered.header.size}"
    :malformed_code(text) => "\"{text}\" isn't a code, which is x and 12 lowercase hex digits"
    :bad_receipt(rejection) => rejection_text(rejection)
    :repeated_receipt => "it repeats a receipt for its code"
    :none_and_receipt => "its code has both none and a receipt"
  }

  "line {bad.number}: {reason}"
}

fn submission_text(submission: Submission) -> Text {
  arrived = submission.timing.arrived.map(at => zone.format("%F %T UTC", at)) else "undated"
  "message {submission.number}, {arrived}"
}

fn safe_line(text: Str) -> Text { printf.replace_control_chars(text) + "\n" }

fn chain_text(place: Place) -> Text {
  place.steps().map(step => safe_line("    {step_text(step)}")).join("")
}

fn receipt_table(claims: [Claim], shown: Recent) -> Text {
  var flags = List.filled(claims.size, List<Text>())
  for group in shown.groups {
    flags[group.original].push("original")
    for at in group.duplicates { flags[at].push("DUPLICATE of #{group.original + 1}") }
  }

  var rows: List<List<Text>> = [
    ["#", "Message", "Employee", "Vendor", "Date", "Total", "Number", "Flag"],
  ]
  for at in shown.claims {
    found = claims[at]
    cells: List<Text> = [
      "{at + 1}",
      "{found.submission.number}",
      sender_text(found.submission.employee),
      found.receipt.vendor,
      "{found.receipt.date}",
      money.format(found.receipt.total),
      found.receipt.number,
    ]
    var row = cells.map(cell => unicode.truncate(cell, max_cell_width))
    if found.is_entered { flags[at].push("entered") }
    if not flags[at].is_empty() { row.push(flags[at].join(", ")) }
    rows.push(row)
  }

  unicode.format_table(rows, [:right, :right, :left, :left, :left, :right])
}

fn group_title(claims: [Claim], group: RecentGroup) -> Text {
  receipt = claims[group.original].receipt
  fields =
    "{receipt.vendor}, {receipt.date}, {money.format(receipt.total)}, number {receipt.number}"
  safe_line("Claimed {group.copy_count} times: {fields}")
}

fn copy_text(claims: [Claim], at: Size, role: Str) -> Text {
  "  {role} #{at + 1}: {submission_text(claims[at].submission)}\n{chain_text(claims[at].place)}"
}

fn near_match_text(near: NearMatch) -> Text {
  "#{near.at + 1} is like #{near.like + 1}, but for its {near.difference.title}"
}

fn notice_text(problem: Problem, same_as: Size?) -> Text {
  var text = problem_text(problem)
  if problem.code() is some(item_code) { text.add(" [{item_code}]") }
  if same_as is some(number) { text.add(" same as in message {number}") }
  text
}

fn hand_entry(submission: Submission, place: Place, reason: Str) -> Text {
  safe_line("  {submission_text(submission)}: {reason}") + chain_text(place)
}

fn summary(audit: Audit, shown: Recent) -> Text {
  var counts: List<Text> = [
    shown.message_count.with_noun("message", "messages"),
    shown.claims.size.with_noun("receipt", "receipts"),
    shown.duplicate_count().with_noun("duplicate", "duplicates"),
    "{shown.to_check_count().with_commas()} to check by hand",
  ]
  if audit.set_aside_count > 0 {
    counts.push("{audit.set_aside_count.with_commas()} set aside")
  }

  if audit.older_count > 0 {
    counts.push(audit.older_count.with_noun("older message", "older messages"))
  }

  counts.join(", ") + "\n"
}

// Passes the report to `add`, a piece at a time. `shown` says what of the audit is in it.
pub fn write<E>(audit: Audit, shown: Recent, add: fn([u8]) fails E) {
  if not shown.claims.is_empty() { add(receipt_table(audit.claims, shown) + "\n") }

  for group in shown.groups {
    add(group_title(audit.claims, group))
    add(copy_text(audit.claims, group.original, "original"))
    for at in group.duplicates { add(copy_text(audit.claims, at, "duplicate")) }

    add("\n")
  }

  if shown.to_check_count() > 0 {
    add("To check by hand:\n")
    for entry in shown.notices {
      notice = audit.notices[entry.at]
      add(hand_entry(notice.submission, notice.place, notice_text(notice.problem, entry.same_as)))
    }

    for near in shown.near {
      found = audit.claims[near.at]
      add(hand_entry(found.submission, found.place, near_match_text(near)))
    }

    add("\n")
  }

  add(summary(audit, shown))
}
