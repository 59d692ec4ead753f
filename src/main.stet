// receipts [--max-depth N] [--day-first] [--entered FILE] [--since DATE] MAILBOX

import cli
import io
import system
import time
import extra/mbox
import ./audit { Audit }
import ./duplicates { is_member }
import ./entered { BadLine, Entered }
import ./near_matches { are_alike }
import ./recent { Recent }
import ./report
import ./search
import ./submissions { Opened }

// Lists the receipts in an mbox file of expense claims, and flags any that were claimed twice.
// Exits with 0 if all is well, 1 if there are duplicates, 2 on an error, and 3 if there are no
// duplicates but something has to be checked by hand.
data Options {
  mailbox: cli.FileOrDash,        // the mbox file, or - for standard input
  max_depth: search.Depth = 100,  // search attached messages down to N levels
  day_first: Bool,                // read 03/04/2027 as 3 April
  entered: cli.File?,             // a CSV file of the receipts that were typed in, by their codes
  since: time.Date?,              // show only claims submitted from DATE on (YYYY-MM-DD, UTC)
}

Options is cli.Cli {
  mailbox as "MAILBOX",
  max_depth as "--max-depth N",
  entered as "--entered FILE",
  since as "--since DATE"
}

table Exit         | code: u8 {
  all_clear        | 0
  found_duplicates | 1
  error            | 2
  needs_checking   | 3
}

fn holds_nothing(message: Opened, settings: search.Settings) -> Bool {
  found = search.search(message.stripped, message.place, settings)
  found.findings.all(finding => finding.outcome is :problem(:no_receipt(_)))
}

fn read_mailbox(
  path: Path?,
  settings: search.Settings,
  entered: Entered,
  since: time.Date?,
) -> Audit {
  var input = io.reader_or_stdin(path), reader = mbox.Reader.new(), audit = Audit.new(since)
  reader.max_message_bytes = system.no_limit

  // A sender could set Content-Length so that the next claim is read as part of theirs.
  reader.trusts_content_length = false

  var is_first = true
  while reader.next(() => input.next()) is some(message) {
    opened = submissions.open(message)

    // The folder's own data comes first. A sender can write the fields that mark it, so it also has
    // to hold nothing, and a later message that looks like it is still a claim.
    is_folder_data = is_first and message.is_folder_data() and holds_nothing(opened, settings)
    if not is_folder_data { audit.add(opened, settings, entered) }

    is_first = false
  }

  audit
}

fn exit_for(shown: Recent) -> Exit {
  claim (result is :found_duplicates) == not shown.groups.is_empty()
  claim (result is :all_clear)
    == (shown.groups.is_empty() and shown.notices.is_empty() and shown.near.is_empty())

  if not shown.groups.is_empty() { return :found_duplicates }
  if shown.to_check_count() == 0 { :all_clear } else { :needs_checking }
}

pub proof fn recent_problems_are_noticed(audit: Audit) {
  require any notice in audit.notices { notice.submission.is_recent(audit.since) }

  claim if recent.select(audit) returns shown { exit_for(shown) is not :all_clear }
}

pub proof fn older_submissions_alone_are_all_clear(audit: Audit) {
  require every found in audit.claims { not found.submission.is_recent(audit.since) }
  require every notice in audit.notices { not notice.submission.is_recent(audit.since) }

  claim if recent.select(audit) returns shown { exit_for(shown) is :all_clear }
}

// Two receipts that differ only in vendor, only in date, only in total or only by words after the
// number never leave the report all clear if either is recent, and are never in a group together.
pub proof fn alike_receipts_are_noticed(audit: Audit, upper: Size, lower: Size) {
  require upper < lower < audit.claims.size
  require are_alike(audit.claims[upper].receipt.likeness(), audit.claims[lower].receipt.likeness())

  claim if audit.is_recent_row(upper) or audit.is_recent_row(lower) {
    if recent.select(audit) returns shown { exit_for(shown) is not :all_clear }
  }

  claim every group in audit.groups() { not (is_member(group, upper) and is_member(group, lower)) }
}

fn main() -> u8 {
  options = cli.read<Options>("receipts") catch e { return cli.report(e) }
  settings = search.Settings {
    max_depth: options.max_depth,
    date_order: if options.day_first { :day_first } else { :month_first },
  }

  var entered = Entered.new()
  if options.entered is some(file) {
    entered = Entered.parse(io.read(file.path()), settings.date_order) catch e {
      reason: LogLine = match e {
        io.Error(cause) => "{cause.reason}"
        BadLine(bad) => system.unquoted_line(report.bad_line_text(bad))
      }

      return io.report(Exit.error.code, "receipts: {file}: {reason}")
    }
  }

  audit = read_mailbox(options.mailbox.path(), settings, entered, options.since) catch e {
    reason: LogLine = match e {
      io.Error(cause) => "{cause.reason}"
      mbox.FormatError(_) => "this isn't an mbox file, since it doesn't begin with a From line"
      mbox.TooLargeError(_) => "a message is too large to hold"
    }

    return io.report(Exit.error.code, "receipts: {options.mailbox}: {reason}")
  }

  shown = recent.select(audit)
  io.with_stdout(add => report.write(audit, shown, add)) catch e {
    return io.report(Exit.error.code, "receipts: the report is incomplete: {e}")
  }

  exit_for(shown).code
}
