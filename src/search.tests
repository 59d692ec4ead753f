import server/scenarios { CommandResult, run_command }
import ./drawn_mail { Drawn }
import ./main { with_tool }
import ./place { Heading }
import ./receipt
import ./sample_mail {
  FirstLine, attached, base64_part, forward, html_part, jan, lunch, mail, multipart, receipt_body,
  shop_mail, submission, text_part, with_parts,
}

pub fn findings_in(message: Str, max_depth: Depth) -> List<Finding> {
  top = Place.submitted(Heading { sender: "", subject: "" })
  search(message, top, Settings { max_depth, date_order: :month_first }).findings
}

// Each finding, as the attachment numbers that lead to it and what was there.
pub fn outline(message: Str, max_depth: Depth = 100) -> List<Text> {
  findings_in(message, max_depth).map(finding => {
    path = finding.place.steps().map(step => match step {
      :submitted(_) => ""
      :attached(number, _) => "{number}/"
      :forwarded_inline(_) => "inline/"
      :file(number, name) => "{number}:{name}/"
    })

    path.join("") + match finding.outcome {
      :receipt(receipt) => receipt.number
      :problem(:rejected(_, _, _)) => "rejected"
      :problem(:too_deep(_)) => "too deep"
      :problem(:no_receipt(_)) => "no receipt"
      :problem(:unread_file(content_type, _)) => content_type
      :problem(:damaged(_)) => "damaged"
    }
  })
}

expect outline(shop_mail("R1")) == ["R1"]
expect outline(each("", mail("ann@x", "Hello", text_part("Lunch?")))) == ["no receipt"]
expect outline(forward("ann@x", "Fwd", shop_mail("R1", "1.005"))) == ["1/rejected"]
expect outline(forward("ann@x", "Fwd", shop_mail("R1")).replace("\n", "\r\n")) == ["1/R1"]

test "a chain is searched exactly to the limit, even past the parser's own" {
  depth = each(1, 2, 49, 50, 51, 101)
  var message = each(shop_mail("R1"), with_parts([multipart([text_part(receipt_body("R1"))])]))
  for _ in 0..depth { message = forward("ann@x", "Fwd", message) }

  expect outline(message, depth) == ["1/".repeat(depth) + "R1"]
  expect outline(message, depth - 1) == ["1/".repeat(depth) + "too deep"]
}

test "a message beyond --max-depth is reported with its chain" with scenarios {
  with_tool(() => {
    input = submission(forward("bob@x", "Mine", forward("ann@x", "Lunch", shop_mail("R1"))))
    expect run_command("--max-depth 2 -", input: input).exit_code == 0
    expect run_command("--max-depth 1 -", input: input) == CommandResult {
      exit_code: 3,
      stdout: """
        To check by hand:
          message 1, 2027-01-07 08:00:00 UTC: not searched: this message is deeper than --max-depth 1
            submitted by bob@x, "Mine"
            > attachment 1: message from ann@x, "Lunch"
            > attachment 1: message from shop@acme.example, "Your receipt"

        1 message, 0 receipts, 0 duplicates, 1 to check by hand

        """,
    }
  })
}

test "a message that's attached inside one version is searched" {
  rich = multipart([html_part("Here it is"), attached(shop_mail("R1"))])
  expect outline(multipart([text_part("Here it is"), rich], "alternative")) == ["1/R1"]
  expect outline(multipart([rich, html_part("Here it is")], "alternative")) == ["1/R1"]
}

test "a digest's messages are searched" {
  digest = multipart(["\n{shop_mail("R1")}", "\n{shop_mail("R2")}"], "digest")
  expect outline(mail("ann@x", "Claims", digest)) == ["1/R1", "2/R2"]
}

test "a digest's messages and an .eml file count toward --max-depth" with scenarios {
  till = mail("till@cafe.example", "Your receipt", lunch.part())
  saved =
    multipart([text_part("Here.\n"), base64_part("application/octet-stream; name=saved.EML", till)])
  passed_on = multipart([attached(mail("di@example.com", "Lunch", multipart([attached(till)])))])
  messages = [
    mail("bob@example.com", "Saved", saved),
    mail("cy@example.com", "Passed on", passed_on),
  ]
  digest = multipart(messages.map(message => "\n{message}"), "digest")
  input = submission(mail("ann@example.com", "Team", digest), jan(5))
  with_tool(() => {
    expect run_command("--max-depth 2 -", input: input) == CommandResult {
      exit_code: 3,
      stdout: """
        #  Message  Employee         Vendor       Date        Total  Number  Flag
        1        1  ann@example.com  Corner Cafe  2027-01-04  12.50  R-1001

        To check by hand:
          message 1, 2027-01-05 09:00:00 UTC: not searched: this message is deeper than --max-depth 2
            submitted by ann@example.com, "Team"
            > attachment 2: message from cy@example.com, "Passed on"
            > attachment 1: message from di@example.com, "Lunch"
            > attachment 1: message from till@cafe.example, "Your receipt"

        1 message, 1 receipt, 0 duplicates, 1 to check by hand

        """,
    }
  })
}

test "damage is reported, and what's left is still read" {
  whole = forward("ann@x", "Fwd", shop_mail("R1"))
  expect outline(whole.cut_last_text("--b").0) == ["damaged", "1/R1"]
  expect outline(base64_part("text/plain", receipt_body("R1")).replace("\n\n", "\n\n!"))
    == ["damaged", "R1"]
}

test "a damaged encoding of an attached message is reported" {
  part = base64_part("message/rfc822", shop_mail("R1")).replace("\n\n", "\n\n!")
  expect outline(with_parts([part])) == ["1/damaged", "1/R1"]
}

test "parts that nest too deeply for the parser are reported" {
  var part = text_part(receipt_body("R1"))
  for _ in 0..101 { part = multipart([part]) }
  expect outline(mail("ann@x", "Claim", part)) == ["1:/multipart/mixed"]
}

type Wrapping = plain | base64 | eml_file | text_eml_file | global
pub type Container = mixed | related | alternative | signed | report

type Tree {
  wrapping: Wrapping,
  first_line: FirstLine,
  inside: Container?,
  has_receipt: Bool,
  children: List<Tree>,
}

// Writes a tree as a message whose receipts are numbered by their paths.
fn write_tree(tree: Tree, path: Str) -> Text {
  var parts: List<Text> = [
    text_part(if tree.has_receipt { receipt_body("0/{path}") } else { "Hi" }),
  ]
  for index, child in tree.children {
    message = child.first_line.text + write_tree(child, "{path}{index + 1}/")
    part = match child.wrapping {
      :plain => attached(message)
      :base64 => base64_part("message/rfc822", message)
      :eml_file => base64_part("application/octet-stream; name=Fwd.EML", message)
      :text_eml_file => "Content-Type: text/plain; name=fwd.eml\n\n{message}"
      :global => "Content-Type: message/global\n\n{message}"
    }

    parts.push(if child.inside is some(kind) { multipart([part], kind.name) } else { part })
  }

  with_parts(parts)
}

fn expected_outline(tree: Tree, path: Str, levels_left: Int) -> List<Text> {
  if levels_left < 0 { return ["{path}too deep"] }
  if not tree.has_receipt and tree.children.is_empty() { return ["{path}no receipt"] }

  var lines: List<Text> = if tree.has_receipt { ["{path}0/{path}"] } else { [] }
  for index, child in tree.children {
    lines.append(expected_outline(child, "{path}{index + 1}/", levels_left - 1))
  }

  lines
}

test "every message in a tree is searched or reported" (tree: Tree) {
  limit = each(0, 1, 2, 100)
  expect outline(write_tree(tree, ""), limit) == expected_outline(tree, "", limit)
}

test "however a receipt is laid out and forwarded, it keeps its identity" (drawn: Drawn) {
  var found_at = List<(receipt.Identity, Int)>()
  for finding in findings_in(mail("ann@x", "Claim", drawn.part()), 3) {
    if finding.outcome is :receipt(found) {
      found_at.push((found.identity(), finding.place.steps().size - 1))
    } else {
      // Only a forwarder's summary, which has no receipt number, is left to check by hand.
      expect finding.outcome is :problem(:rejected(:missing([:number]), _, _))
    }
  }

  expect found_at == drawn.expected().map(due => (due.sale.identity(), due.chain.size))
}
