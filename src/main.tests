// Runs the real main on a simulated machine, to test its options and errors. Each feature's own
// tests run it in the same way, by `with_tool`.

import server/scenarios { CommandResult, run_command }
import ./sample_mail { entered_file, shop_mail, submission }

const example_mailbox: [u8] = embed "../example/claims.mbox"
const example_report: [u8] = embed "../example/report.txt"

pub fn with_tool(scene: fn()) {
  files: [(Str, [u8])] = [("claims.mbox", example_mailbox)]
  scenarios.run(main, autostart: false, files: files, scene)
}

pub fn run_entered(rows: Str, input: Str, options: Str = "") -> CommandResult {
  scenarios.write_file("entered.csv", entered_file(rows))
  run_command("{options} --entered entered.csv -", input: input)
}

test "the example's report" with scenarios {
  with_tool(() => {
    expected = CommandResult { exit_code: 1, stdout: example_report.utf8_lossy() }
    expect run_command("claims.mbox") == expected
    expect run_command("-", input: example_mailbox) == expected
  })
}

test "a mailbox with nothing wrong exits with 0" with scenarios {
  with_tool(() => {
    expect run_command("-")
      == CommandResult { stdout: "0 messages, 0 receipts, 0 duplicates, 0 to check by hand\n" }
    input = submission(shop_mail("R1")) + submission(shop_mail("R2"))
    expect run_command("-", input: input).exit_code == 0
  })
}

test "--day-first decides an ambiguous date" with scenarios {
  with_tool(() => {
    input = submission(shop_mail("R1").replace("2027-01-05", "03/04/2027"))
    expect run_command("-", input: input).stdout.contains("2027-03-04")
    expect run_command("--day-first -", input: input).stdout.contains("2027-04-03")
  })
}

test "errors exit with 2 and print no report" with scenarios {
  with_tool(() => {
    expect run_command("none")
      == CommandResult { exit_code: 2, stderr: "receipts: none: no such file or folder\n" }
    expect run_command("-", input: "hello\n") == CommandResult {
      exit_code: 2,
      stderr: "receipts: -: this isn't an mbox file, since it doesn't begin with a From line\n",
    }

    expect run_command("").exit_code == 2
    expect run_command("--max-depth -1 claims.mbox").exit_code == 2
  })
}

test "--help describes --since" with scenarios {
  with_tool(() => { expect run_command("--help").stdout.contains("--since DATE") })
}
