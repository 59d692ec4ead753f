// What the search finds in a submission: a receipt, or something to check by hand.

import ./code { Code }
import ./place { Place }
import ./receipt { Receipt }
import ./receipt_text { Rejection }

// What's found in a file is `beside` the text of the message that the file is directly attached to.
pub data Finding { place: Place, outcome: Outcome, beside: OwnText? = none }

pub fn Finding.code(self) -> Code? {
  :problem(problem) = @outcome else return none
  problem.code()
}

pub fn problem_at(place: Place, take problem: Problem) -> Finding {
  Finding { place, outcome: :problem(problem) }
}

pub type Outcome = receipt(Receipt) | problem(Problem)

// Where a message's own findings, from its text and inline forwards, are among all that the
// search found.
pub data OwnText { start: Size, end: Size }

// Something that the clerk has to look at by hand.
pub type Problem =
  | rejected(Rejection, Code, is_first_in_passage: Bool)
  | too_deep(limit: Size)
  | no_receipt(Code)
  | unread_file(content_type: Text, Code)
  | damaged(Text)

// A problem that has a code is called an item.
pub fn Problem.code(self) -> read Code? {
  match self {
    :rejected(_, found, _) | :no_receipt(found) | :unread_file(_, found) => found
    :too_deep(_) | :damaged(_) => none
  }
}

// Whether it's a rejected receipt whose passage has another one above it.
pub fn Problem.continues_passage(self) -> Bool { self is :rejected(_, _, false) }

// The receipts that were read from the mail, and their places.
pub spec fn read_in(findings: [Finding]) -> [(Place, Receipt)] {
  findings.flat_map(finding => match finding.outcome {
    :receipt(receipt) => [(finding.place, receipt)]
    :problem(_) => []
  })
}
