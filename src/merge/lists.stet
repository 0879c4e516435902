// Merges a list: its items are matched by key, and the two sides' orders are woven together.
part of merge

// An item of a list, which is matched with its other versions by its key.
trait Part: Equal + Copy + Owned {
  const plural: Str

  // Whether the key is the part's own id. If not, a clash over it is about the list's owner.
  const has_id: Bool
  key(self) -> Id

  // Whether each field of `merged` has both sides' changes.
  spec is_merged(base: Self, main: Self, edited: Self, merged: Self) -> Bool

  combine(versions: Versions<Self>, owner: Str?, edit clashes: List<Problem>) -> Self
    claim clashes.size >= (old clashes).size
    claim if versions.main.key() == versions.base.key() == versions.edited.key() {
      result.key() == versions.base.key()
        and (clashes.size > (old clashes).size
          or Self.is_merged(versions.base, versions.main, versions.edited, result))
    }
}

// `owner` is the step or extra that the list belongs to, or none for the recipe's own lists.
fn combine_lists<T: Part>(
  lists: Versions<List<T>>,
  owner: Str?,
  edit clashes: List<Problem>,
) -> List<T> {
  claim clashes.size >= (old clashes).size
  claim if clashes.size == (old clashes).size {
    is_list_merged(lists.base, lists.main, lists.edited, result)
  }

  keys = lists.map(list => list.map(it => it.key()))
  by_key = lists.map(list => index(list))
  var combined = List<T>()
  all_keys = combine_orders(keys, "the order of {describe(T.plural, owner)}", owner, edit clashes)
  for at, key in all_keys {
    invariant clashes.size >= (old clashes).size
    invariant every id: Id { all_keys[..at].has(id) or with_key(combined, id) is none }
    invariant if clashes.size == (old clashes).size {
      every id in all_keys[..at] {
        is_item_merged(
          with_key(lists.base, id),
          with_key(lists.main, id),
          with_key(lists.edited, id),
          with_key(combined, id),
        )
      }
    }

    item = by_key.map<T?>(it => it.get(key))
    about: Str? = if T.has_id { key } else { owner }
    if item is Versions { base: some(base), main: some(main), edited: some(edited) } {
      combined.push(T.combine(Versions { base, main, edited }, owner, edit clashes))
    } else if settle(item, describe(key, owner), about, edit clashes) is some(kept) {
      combined.push(kept)  // What's added or removed is settled whole.
    }
  }

  combined
}

fn index<T: Part>(items: [T]) -> Map<Id, T> {
  claim every key: Id { result.get(key) == with_key(items, key) }

  var found = Map<Id, T>()
  for item in items { found[item.key()] = item }

  found
}

fn describe(what: Str, owner: Str?) -> Text {
  if owner is some(id) { "{what} in {id}" } else { what }
}

// Returns every key of either side, in the order of the side that rearranged them.
fn combine_orders(
  keys: Versions<List<Id>>,
  what: Str,
  owner: Str?,
  edit clashes: List<Problem>,
) -> List<Id> {
  claim clashes.size >= (old clashes).size
  claim every key in keys.main + keys.edited { result.has(key) }

  compared = keys_to_compare(keys)
  orders = keys.map(list => list.filter(key => compared.has(key)))
  follows_main = settle(orders, what, owner, edit clashes) == orders.main
  if follows_main { weave(keys.main, keys.edited) } else { weave(keys.edited, keys.main) }
}

// Keeps the leader's order. What only the other side has goes after all that it follows there, and
// before the rest. If there's no such place, it goes after the last key that it follows there.
fn weave(leader: [Id], other: [Id]) -> List<Id> {
  claim every key in leader + other { result.has(key) }

  var combined = copy leader, to_come = Set.of(other)

  // These are the places after the latest of the other side's keys, and after all of them so far.
  var next = 0, past = 0
  for key in other {
    _ = to_come.swap_remove(key)
    if combined.find(key) is some(at) {
      next = at + 1
      past = max(past, next)
    } else {
      if not combined[..past].any(it => to_come.has(it)) { next = past }
      combined.insert(next, key)
      next += 1
      past += 1
    }
  }

  combined
}

// A list's order is that of what both sides have kept. What both have added only counts if they put
// it in different places, which makes three different orders, and so a clash.
fn keys_to_compare(keys: Versions<List<Id>>) -> Set<Id> {
  shared = Set.of(keys.main).intersection(Set.of(keys.edited))
  kept = shared.intersection(Set.of(keys.base))
  placed_apart = shared.difference(kept).any(key => {
    keys_before(key, keys.main, shared) != keys_before(key, keys.edited, shared)
  })

  if placed_apart { shared } else { kept }
}

fn keys_before(key: Id, list: [Id], among: Set<Id>) -> Set<Id> {
  Set.of(list[..list.find(key) else panic("both sides have it")]).intersection(among)
}
