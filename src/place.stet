// Where something sits in a submission's chain of forwards.

pub data Heading { sender: Text, subject: Text }

// A number counts the attachments of the message before it in the chain, from 1.
pub type Step =
  | submitted(Heading)
  | attached(Size, Heading)
  | forwarded_inline(Heading)
  | file(Size, name: Text)

// Places share their outer steps, so a long chain is only stored once.
pub type Place { step: Step, outer: Frozen<Place>? }

pub fn Place.submitted(heading: Heading) -> Place {
  Place { step: :submitted(heading), outer: none }
}

pub fn Place.then(self, take step: Step) -> Place { Place { step, outer: Frozen.of(self) } }

// The steps from the submission inward.
pub fn Place.steps(self) -> List<Step> {
  var steps: List<Step> = [@step], next = copy @outer
  while next is some(place) {
    steps.push(place.step)
    next = place.outer
  }

  steps.reversed()
}
