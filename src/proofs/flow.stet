// Why all of a thing is served or discarded. At any point, what the remaining links will carry and
// what has ended add up to the whole, since all that reaches a thing ends there or is carried on.
part of flow

// Each link splits things further, so the count is made finer for each.
spec fn scale(done: Int) -> Int {
  claim result > 0

  if done <= 0 { 1 } else { links.whole() * scale(done - 1) }
}

// How much of `id` is in `source` after these links, in parts of `scale(done.size)`.
spec fn parts_in(done: [Link], id: Id, source: Id) -> Int {
  last = done.last() else return if source == id { 1 } else { 0 }
  earlier = done[..done.size - 1]
  links.whole() * parts_in(earlier, id, source)
    + if source == last.to { parts_in(earlier, id, last.from) * specks(last) } else { 0 }
}

// How much of `id` the `rest` would carry now, in parts of `scale(done.size + 1)`.
spec fn to_carry(rest: [Link], done: [Link], id: Id) -> Int {
  rest.sum(it => parts_in(done, id, it.from) * specks(it))
}

spec fn ended(ends: [Id], done: [Link], id: Id) -> Int { ends.sum(it => parts_in(done, id, it)) }

// Whether what's held is `count` parts in `per`.
spec fn counts(held: Share?, count: Int, per: Int) -> Bool {
  if held is some(share) { grains.measures(share, count, per) } else { count == 0 }
}

// Whether `source` either ends or is carried on, and all of it.
spec fn goes_on(all: [Link], ends: [Id], source: Id) -> Bool {
  carried(all, source) + links.whole() * ends.count_of(source) == links.whole()
}

// After one more link, portions of what it leads to are worth their part of what it carried.
proof fn to_carry_after(rest: [Link], done: [Link], link: Link, id: Id) {
  claim to_carry(rest, done + [link], id)
    == links.whole() * to_carry(rest, done, id)
      + parts_in(done, id, link.from) * specks(link) * carried(rest, link.to)

  if rest.size > 0 { to_carry_after(rest[..rest.size - 1], done, link, id) }
}

proof fn ended_after(ends: [Id], done: [Link], link: Link, id: Id) {
  claim ended(ends, done + [link], id)
    == links.whole() * ended(ends, done, id)
      + parts_in(done, id, link.from) * specks(link) * ends.count_of(link.to)

  if ends.size > 0 { ended_after(ends[..ends.size - 1], done, link, id) }
}

// What `is_balanced` says about one id.
proof fn balanced_at(of: Recipe, source: Id) {
  require is_balanced(of), is_in(of, source)
  claim if of.steps.any(it => it.served and it.id == source)
      or extras_of(of.steps).any(it => it.fate is not :used and it.id == source) {
    portions_of(of, source).is_empty()
  } else {
    share.sum_top(portions_of(of, source)) == share.sum_bottom(portions_of(of, source))
  }

  prove of.ingredients.any(it => it.id == source)
    or of.steps.any(it => it.id == source)
    or extras_of(of.steps).any(it => it.id == source)
}

// Each thing is either served, discarded or taken, and all of it.
proof fn ends_or_is_taken(of: Recipe, source: Id) {
  require is_balanced(of), of.has_distinct_ids(), is_in(of, source)
  claim portions_of(of, source).sum(it => grains.of(it))
      + grains.whole() * endings(of.steps).count_of(source)
    == grains.whole()

  recipe.names_one_thing(of, source)
  (portions, extras) = (portions_of(of, source), extras_of(of.steps))
  served = of.steps.count(it => it.served and it.id == source)
  gone = extras.count(it => it.fate is not :used and it.id == source)
  prove endings(of.steps).count_of(source) == served + gone
  prove served <= of.steps.count(it => it.id == source)
  prove gone <= extras.count(it => it.id == source)
  grains.add_up(portions)
  balanced_at(of, source)
  if served + gone == 0 {
    prove share.sum_top(portions) == share.sum_bottom(portions)
    grains.cancel(portions.sum(it => grains.of(it)), grains.whole(), share.sum_bottom(portions))
  } else {
    prove served + gone == 1
    prove portions.is_empty()
  }
}

proof fn all_goes_on(of: Recipe, all: [Link], source: Id) {
  require is_balanced(of), of.has_distinct_ids(), is_in(of, source)
  require carried(all, source) == grains.whole() * portions_of(of, source).sum(it => grains.of(it))
  claim goes_on(all, endings(of.steps), source)

  ends_or_is_taken(of, source)
  in_specks(portions_of(of, source).sum(it => grains.of(it)), endings(of.steps).count_of(source))
}

proof fn in_specks(taken: Int, times: Int) {
  require taken + grains.whole() * times == grains.whole()
  claim grains.whole() * taken + links.whole() * times == links.whole()
}

// Nothing is carried from a thing until all of it is there.
proof fn only_carried_later(all: [Link], at: Int) {
  require flows_forward(all), 0 <= at < all.size
  claim carried(all[at + 1..], all[at].to) == carried(all, all[at].to)
}

// After `at` links, what's still to be carried and what has ended make up the whole.
proof fn nothing_is_lost(all: [Link], ends: [Id], id: Id, at: Int) {
  require flows_forward(all), 0 <= at <= all.size
  require goes_on(all, ends, id), every link in all { goes_on(all, ends, link.to) }
  claim to_carry(all[at..], all[..at], id) + links.whole() * ended(ends, all[..at], id)
    == links.whole() * scale(at)

  if at == 0 {
    prove to_carry(all[at..], all[..at], id) == carried(all, id)
    prove ended(ends, all[..at], id) == ends.count_of(id)
  } else {
    (done, link, rest) = (all[..at - 1], all[at - 1], all[at..])
    nothing_is_lost(all, ends, id, at - 1)
    to_carry_after(rest, done, link, id)
    ended_after(ends, done, link, id)

    // All that this link carried ends there, or is carried on by the links after it.
    only_carried_later(all, at - 1)
    passes_on(
      links.whole(),
      parts_in(done, id, link.from) * specks(link),
      to_carry(rest, done, id),
      ended(ends, done, id),
      carried(rest, link.to),
      ends.count_of(link.to),
      scale(at - 1),
    )
  }
}

proof fn passes_on(whole: Int, moved: Int, rest: Int, gone: Int, later: Int, times: Int, per: Int) {
  require moved + rest + whole * gone == whole * per, later + whole * times == whole
  claim whole * rest + moved * later + whole * (whole * gone + moved * times)
    == whole * (whole * per)
}

// Adding up some things' shares gives the same as counting their parts.
proof fn shares_add_up(ids: [Id], held: Map<Id, Share>, count: fn(Id) -> Int, per: Int) {
  require every id in ids { counts(held.get(id), count(id), per) }
  claim total(shares_in(ids, held)).1 > 0
  claim total(shares_in(ids, held)).0 * per == ids.sum(count) * total(shares_in(ids, held)).1

  if ids.last() is some(last) {
    earlier = ids[..ids.size - 1]
    shares_add_up(earlier, held, count, per)
  }
}

// After the last link, nothing is left to be carried.
proof fn all_ends(of: Recipe, all: [Link], id: Id, held: Map<Id, Share>) {
  require is_balanced(of), of.has_distinct_ids(), is_in(of, id)
  require flows_forward(all), every link in all { is_in(of, link.to) }
  require every source: Id {
    carried(all, source) == grains.whole() * portions_of(of, source).sum(it => grains.of(it))
  }

  require every source: Id {
    counts(held.get(source), parts_in(all, id, source), scale(all.size))
  }

  claim is_all_in(endings(of.steps), held)

  (ends, per) = (endings(of.steps), scale(all.size))
  prove every source: Id {
    if is_in(of, source) { goes_on(all, ends, source) }
  } by {
    all_goes_on(of, all, source)
  }

  nothing_is_lost(all, ends, id, all.size)
  grains.cancel(ended(ends, all, id), per, links.whole())
  shares_add_up(ends, held, it => parts_in(all, id, it), per)
}
