// Gives a message a `no receipt found` item if all that was found in it are files that the clerk
// has set aside. The search isn't given the entered file, so that it can't change what's read. It
// only notes the messages that may need such an item, and the items are added here.

import ./code { Code }
import ./entered { Entered }
import ./finding { Finding, read_in }
import ./place { Place }
import ./search { Found }

// A message whose findings are all items in its files. Its own code is seldom needed, and is slow
// to work out, so its bytes are kept instead, without their separator line.
pub data Message { place: Place, file_codes: List<Code>, bytes: List<u8> }

// Each is under the position of its last finding.
pub type Messages = Map<Size, Message>

fn Message.item(self, entered: Entered) -> Finding? {
  claim (result is not none) == (every own in @file_codes { entered.sets_aside(own) })
  claim if result is some(item) {
    item.place == @place and item.outcome is :problem(:no_receipt(_))
  }

  if not @file_codes.all(own => entered.sets_aside(own)) { return none }

  Finding { place: @place, outcome: :problem(:no_receipt(code.of_message(@bytes))) }
}

// The first `count` findings, each with the item that's due after it, if there is one.
spec fn with_due_items(found: Found, count: Int, entered: Entered) -> [Finding] {
  if not (0 < count <= found.findings.size) { return [] }

  so_far = with_due_items(found, count - 1, entered) + [found.findings[count - 1]]
  message = found.files_only.get(count - 1) else return so_far
  if message.item(entered) is some(item) { so_far + [item] } else { so_far }
}

// Returns the findings, with each such message's item where it would be if the message had no
// files.
pub fn add_items(found: Found, entered: Entered) -> List<Finding> {
  claim result == with_due_items(found, found.findings.size, entered)
  claim read_in(result) == read_in(found.findings)

  var findings = List<Finding>()
  for at, finding in found.findings {
    invariant read_in(findings) == read_in(found.findings[..at])

    findings.push(finding)
    if found.files_only.get(at) is some(message) and message.item(entered) is some(item) {
      findings.push(item)
    }
  }

  findings
}
