// A link is a portion of a portion, so it's counted in grains of a grain, which are called specks.
part of links

// The specks in a whole.
pub spec fn whole() -> Int {
  claim result > 0

  grains.whole() * grains.whole()
}

pub spec fn specks(link: Link) -> Int {
  opaque

  bottom = link.portion.bottom.value()
  if bottom > 0 { link.portion.top.value() * whole() / bottom } else { 0 }
}

// Whether the link's portion is a whole number of specks.
pub spec fn is_counted(link: Link) -> Bool { grains.measures(link.portion, specks(link), whole()) }

// The specks of `source` that these links carry away.
pub spec fn carried(links: [Link], source: Id) -> Int {
  links.sum(it => if it.from == source { specks(it) } else { 0 })
}

// The grains of `source` that these portions ask for.
spec fn asked(takes: [Take], source: Id) -> Int {
  takes.sum(it => if it.from == source { grains.of(it.portion) } else { 0 })
}

proof fn divides_exactly(link: Link, count: Int) {
  require grains.measures(link.portion, count, whole())
  claim specks(link) == count
}

// The link carries a `part`, of `count` grains, of the portion that was `taken`.
proof fn has_specks(link: Link, part: Share, count: Int, taken: Portion) {
  require grains.measures(part, count, grains.whole())
  require link.portion.top.value() == part.top.value() * taken.top
  require link.portion.bottom.value() == part.bottom.value() * taken.bottom
  claim is_counted(link) and specks(link) == count * grains.of(taken)

  grains.portion_of(part, taken, link.portion, count, grains.whole())
  divides_exactly(link, count * grains.of(taken))
}

proof fn asked_in_portions(steps: [Step], source: Id) {
  claim steps.sum(it => asked(it.takes, source))
    == steps
      .flat_map(step => step.takes.filter(it => it.from == source).map(it => it.portion))
      .sum(it => grains.of(it))

  if steps.size > 0 { asked_in_portions(steps[..steps.size - 1], source) }
}

proof fn held_in_portions(extras: [Extra], source: Id) {
  claim extras.sum(it => asked(it.holds, source))
    == extras
      .flat_map(extra => extra.holds.filter(it => it.from == source).map(it => it.portion))
      .sum(it => grains.of(it))

  if extras.size > 0 { held_in_portions(extras[..extras.size - 1], source) }
}

proof fn from_one_source(links: [Link], from: Id, source: Id) {
  require every link in links { link.from == from }
  claim carried(links, source) == if source == from { links.sum(it => specks(it)) } else { 0 }
}

// Whether `id` is there before the step at `at` begins.
spec fn is_at_hand(of: Recipe, at: Int, id: Id) -> Bool {
  of.ingredients.any(it => it.id == id)
    or any earlier in 0..min(at, of.steps.size) { is_made_by(id, of.steps[earlier]) }
}

// A step's links lead from what's at hand to what isn't yet.
proof fn one_more_step(of: Recipe, at: Int, earlier: [Link], more: [Link]) {
  require is_in_order(of), of.has_distinct_ids(), 0 <= at < of.steps.size
  require flows_forward(earlier), every link in earlier { is_at_hand(of, at, link.from) }
  require every link in more { is_link_of(link, of.steps[at]) }
  claim flows_forward(earlier + more)
  claim every link in earlier + more { is_at_hand(of, at + 1, link.from) }

  prove every link in more { not is_at_hand(of, at, link.to) } by { recipe.is_new(of, at, link.to) }
}
