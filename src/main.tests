// These tests run the real main on a simulated machine.
import server/scenarios { CommandResult, run_command }
import ./sample_mail { forward, mail, receipt_body, shop_mail, text_part }

const example_mailbox: [u8] = embed "../example/claims.mbox"
const example_report: [u8] = embed "../example/report.txt"

fn with_tool(scene: fn()) {
  files: [(Str, [u8])] = [("claims.mbox", example_mailbox)]
  scenarios.run(main, autostart: false, files: files, scene)
}

fn mailbox(messages: [Text]) -> Text {
  messages.map(message => "From sender@x Thu Jan  7 08:00:00 2027\n{message}\n").join("")
}

test "the example's report" with scenarios {
  with_tool(() => {
    expected = CommandResult { exit_code: 1, stdout: example_report.utf8_lossy() }
    expect run_command("claims.mbox") == expected
    expect run_command("-", input: example_mailbox) == expected
  })
}

test "a mailbox with nothing wrong exits with 0" with scenarios {
  with_tool(() => {
    expect run_command("-")
      == CommandResult { stdout: "0 messages, 0 receipts, 0 duplicates, 0 to check by hand\n" }
    expect run_command("-", input: mailbox([shop_mail("R1"), shop_mail("R2")])).exit_code == 0
  })
}

test "a message beyond --max-depth is reported with its chain" with scenarios {
  with_tool(() => {
    input = mailbox([forward("bob@x", "Mine", forward("ann@x", "Lunch", shop_mail("R1")))])
    expect run_command("--max-depth 2 -", input: input).exit_code == 0
    expect run_command("--max-depth 1 -", input: input) == CommandResult {
      exit_code: 3,
      stdout: """
        To check by hand:
          message 1, 2027-01-07 08:00:00 UTC: not searched: this message is deeper than --max-depth 1
            submitted by bob@x, "Mine"
            > attachment 1: message from ann@x, "Lunch"
            > attachment 1: message from shop@acme.example, "Your receipt"

        1 message, 0 receipts, 0 duplicates, 1 to check by hand

        """,
    }
  })
}

test "--day-first decides an ambiguous date" with scenarios {
  with_tool(() => {
    input = mailbox([shop_mail("R1").replace("2027-01-05", "03/04/2027")])
    expect run_command("-", input: input).stdout.contains("2027-03-04")
    expect run_command("--day-first -", input: input).stdout.contains("2027-04-03")
  })
}

test "mail can't add lines or escape codes to the report" with scenarios {
  with_tool(() => {
    body = receipt_body("R1").replace("Acme", "Ac\u{1b}me")
    message = mail("a\u{1b}@x", "=?utf-8?Q?a=0Aforged=1B?=", text_part(body))
    output = run_command("-", input: mailbox([
      message,
      message,
      message.replace("12.50", "1\u{1b}"),
    ])).stdout
    expect output.contains("1 duplicate, 1 to check")
    expect not output.contains("\u{1b}") and not output.contains("\nforged")
  })
}

test "a folder's own data is skipped, but only at the start" with scenarios {
  with_tool(() => {
    header = "X-IMAP: 1 2\n"
    input = mailbox([header + "Subject: FOLDER INTERNAL DATA\n\n", header + shop_mail("R1")])
    expect run_command("-", input: input).stdout
      .ends_with("1 message, 1 receipt, 0 duplicates, 0 to check by hand\n")
  })
}

test "errors exit with 2 and print no report" with scenarios {
  with_tool(() => {
    expect run_command("none")
      == CommandResult { exit_code: 2, stderr: "receipts: none: no such file or folder\n" }
    expect run_command("-", input: "hello\n") == CommandResult {
      exit_code: 2,
      stderr: "receipts: -: this isn't an mbox file, since it doesn't begin with a From line\n",
    }

    expect run_command("").exit_code == 2
    expect run_command("--max-depth -1 claims.mbox").exit_code == 2
  })
}
