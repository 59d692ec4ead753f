// Where something sits in a submission's chain of forwards.

pub data Heading { sender: Text, subject: Text }

// A number counts the attachments of the message before it in the chain, from 1.
pub type Step =
  | submitted(Heading)
  | attached(Size, Heading)
  | forwarded_inline(Heading)
  | file(Size, name: Text)

// Places share their steps, so a long chain or subject is stored once and not for each receipt.
pub type Place { last: Frozen<Link> }

type Link { step: Step, outer: Frozen<Link>? }

pub fn Place.submitted(heading: Heading) -> Place {
  Place { last: Frozen.of(Link { step: :submitted(heading), outer: none }) }
}

pub fn Place.then(self, take step: Step) -> Place {
  Place { last: Frozen.of(Link { step, outer: @last }) }
}

// The steps from the submission inward.
pub fn Place.steps(self) -> List<Step> {
  var steps = List<Step>(), next = some(@last)
  while next is some(link) {
    steps.push(link.step)
    next = link.outer
  }

  steps.reversed()
}
