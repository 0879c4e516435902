// A recipe as a list of links, each of which carries part of one thing into another.
import ./holds
import ./recipe { Id, Step, Take }
import ./share { Share }

// This `portion` of `from` reaches `to`, which is a step's own result or an extra.
pub data Link { from: Id, to: Id, portion: Share }

pub fn of(steps: [Step]) -> List<Link> {
  var found = List<Link>()
  for step in steps { found += of_step(step) }

  found
}

fn of_step(step: Step) -> List<Link> {
  var found = List<Link>()
  for taken in step.takes { found += split(step, taken) }

  found
}

// Shares one portion between the step's own result and its extras, leaving out any that gets none.
fn split(step: Step, taken: Take) -> List<Link> {
  var found = List<Link>()
  rest = holds.total(step, taken.from).rest()
  if not rest.top.is_zero() { found.push(link(taken, step.id, rest)) }

  for extra in step.also_makes {
    for held in extra.holds {
      if held.from == taken.from { found.push(link(taken, extra.id, Share.of(held.portion))) }
    }
  }

  found
}

fn link(taken: Take, to: Id, part: Share) -> Link {
  Link { from: taken.from, to, portion: part.times(Share.of(taken.portion)) }
}
