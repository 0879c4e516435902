// A recipe as a list of links, each of which carries part of one thing into another.
part proofs/links

import ./balance { portions_of }
import ./fraction { Portion }
import ./holds { holds_of, holds_only_what_it_took }
import ./order { is_in_order }
import ./proofs/grains
import ./recipe { Extra, Id, is_made_by, Recipe, Step, Take }
import ./share { Share }
import ./workable { Workable }

// This `portion` of `from` reaches `to`, which is a step's own result or an extra.
pub data Link { from: Id, to: Id, portion: Share }

// Nothing is added to a thing once some of it has been carried away.
pub spec fn flows_forward(links: [Link]) -> Bool {
  every at in 0..links.size {
    every earlier in 0..=at { links[earlier].from != links[at].to }
  }
}

spec fn is_link_of(link: Link, step: Step) -> Bool {
  step.takes.any(it => it.from == link.from) and is_made_by(link.to, step)
}

// Each take gives a link to its step's own result, and then one to each extra that holds some of
// it.
pub fn of(main: Workable) -> List<Link> {
  claim flows_forward(result)
  claim every link in result {
    is_counted(link) and main.recipe.steps.any(it => is_made_by(link.to, it))
  }

  // The links carry away just what the steps take.
  claim every source: Id {
    carried(result, source)
      == grains.whole() * portions_of(main.recipe, source).sum(it => grains.of(it))
  } by {
    asked_in_portions(main.recipe.steps, source)
  }

  steps = main.recipe.steps
  var found = List<Link>()
  for at, step in steps {
    // The links so far only lead from what's at hand, and this step's lead to what isn't.
    invariant flows_forward(found)
      and every link in found { is_at_hand(main.recipe, at, link.from) }
    invariant every source: Id {
      carried(found, source) == grains.whole() * steps[..at].sum(it => asked(it.takes, source))
    }

    more = of_step(step)
    proof one_more_step(main.recipe, at, found, more)
    found += more
  }

  found
}

fn of_step(step: Step) -> List<Link> {
  proved require holds_only_what_it_took(step)
  claim every link in result { is_counted(link) and is_link_of(link, step) }
  claim every source: Id {
    carried(result, source) == grains.whole() * asked(step.takes, source)
  }

  var found = List<Link>()
  for at, taken in step.takes {
    invariant every source: Id {
      carried(found, source) == grains.whole() * asked(step.takes[..at], source)
    }

    more = to_own_result(step, taken) + to_extras(step, taken)
    prove more.sum(it => specks(it)) == grains.whole() * grains.of(taken.portion)
    prove every source: Id {
      carried(found + more, source) == grains.whole() * asked(step.takes[..at + 1], source)
    } by {
      from_one_source(more, taken.from, source)
    }

    found += more
  }

  found
}

// There's no link if the extras hold all that was taken.
fn to_own_result(step: Step, taken: Take) -> List<Link> {
  proved require holds_only_what_it_took(step), step.takes.has(taken)
  claim every link in result {
    is_counted(link) and link.from == taken.from and link.to == step.id
  }

  claim result.sum(it => specks(it))
    == (grains.whole() - step.also_makes.sum(it => asked(it.holds, taken.from)))
      * grains.of(taken.portion)

  spec count = grains.whole() - step.also_makes.sum(it => asked(it.holds, taken.from))
  rest = holds.total(step, taken.from).rest()
  prove grains.measures(rest, count, grains.whole()) by {
    held_in_portions(step.also_makes, taken.from)
    grains.add_up(holds_of(step, taken.from))
  }

  if rest.top.is_zero() { return [] }
  link = part_of(taken, rest, step.id)
  proof has_specks(link, rest, count, taken.portion)
  [link]
}

fn to_extras(step: Step, taken: Take) -> List<Link> {
  claim every link in result {
    is_counted(link) and link.from == taken.from and is_made_by(link.to, step)
  }

  claim result.sum(it => specks(it))
    == step.also_makes.sum(it => asked(it.holds, taken.from)) * grains.of(taken.portion)

  var found = List<Link>()
  for extra in step.also_makes { found += to_extra(extra, taken) }

  found
}

fn to_extra(extra: Extra, taken: Take) -> List<Link> {
  claim every link in result {
    is_counted(link) and link.from == taken.from and link.to == extra.id
  }

  claim result.sum(it => specks(it)) == asked(extra.holds, taken.from) * grains.of(taken.portion)

  var found = List<Link>()
  for at, held in extra.holds {
    invariant found.sum(it => specks(it))
      == asked(extra.holds[..at], taken.from) * grains.of(taken.portion)

    if held.from != taken.from { continue }
    part = Share.of(held.portion)
    link = part_of(taken, part, extra.id)
    proof has_specks(link, part, grains.of(held.portion), taken.portion)
    prove asked(extra.holds[..at + 1], taken.from)
      == asked(extra.holds[..at], taken.from) + grains.of(held.portion)
    found.push(link)
  }

  found
}

fn part_of(taken: Take, part: Share, to: Id) -> Link {
  Link { from: taken.from, to, portion: part.times(Share.of(taken.portion)) }
}
