// A model of the order of a merged list, as pairs of what comes before what.

// Says that one id comes somewhere before another.
pub fn pairs(ids: [Text]) -> List<(Text, Text)> {
  var found = List<(Text, Text)>()
  for at, later in ids { found += ids[..at].map(earlier => (earlier, later)) }
  found
}

// Whether this side has turned round two things that the other side still has too.
pub fn rearranges(side: [Text], base: [Text], other: [Text]) -> Bool {
  pairs(side).any(((a, b)) => pairs(base).has((b, a)) and other.has(a) and other.has(b))
}

// Where the sides disagree on which of two things is first, just one of them may have chosen that.
pub fn orders_clash(base: [Text], main: [Text], edited: [Text]) -> Bool {
  both_rearrange = rearranges(main, base, edited) and rearranges(edited, base, main)
  pairs(main).any(((a, b)) => {
    pairs(edited).has((b, a)) and (both_rearrange or not base.has(a) or not base.has(b))
  })
}

pub fn check_order(side: [Text], base: [Text], other: [Text], combined: [Text]) {
  (wanted, found) = (side.filter(id => combined.has(id)), combined.filter(id => side.has(id)))
  if rearranges(side, base, other) or not rearranges(other, base, side) { expect found == wanted }

  // What this side added comes after just the things that it did, or else next to the last of them.
  for at, id in wanted {
    if not base.has(id) and not other.has(id) {
      earlier = found[..found.find(id) else panic("it's in both")]
      expect earlier.sorted() == wanted[..at].sorted() or earlier.last() == wanted[..at].last()
    }
  }
}

// A side wants each pair as it has it, unless it left that pair alone and the other turned it
// round.
fn wishes(side: [Text], base: [Text], other: [Text]) -> List<(Text, Text)> {
  pairs(side).filter(((a, b)) => not (pairs(base).has((a, b)) and pairs(other).has((b, a))))
}

// Whether these ids have an order with all of these pairs.
pub fn can_grant(wanted: [(Text, Text)], ids: [Text]) -> Bool {
  first =
    ids.first_where(id => not ids.any(other => wanted.has((other, id)))) else return ids.is_empty()
  can_grant(wanted, ids.filter(id => id != first))
}

// If any order would please both cooks, then the combination's does.
pub fn check_both_orders(base: [Text], main: [Text], edited: [Text], combined: [Text]) {
  wanted = wishes(main, base, edited) + wishes(edited, base, main)
  if can_grant(wanted, combined) {
    expect not pairs(combined).any(((a, b)) => wanted.has((b, a)))
  }
}
