// What's inside what. Each function takes `kept_in`, which has the place that's directly around
// each thing.
import ./words { Key }

// `any levels: Int` would cover only 64 bits, so a proof couldn't always go one level further out.
// The Int in a `spec data` has no limit.
spec data Depth { levels: Int }

spec fn is_within(kept_in: Map<Key, Key>, thing: Key, place: Key, levels: Int) -> Bool {
  claim if result { kept_in.has(thing) }
  claim if result {
    any _, direct in kept_in { direct == place }
  }

  levels > 0
    and kept_in.get(thing) is some(direct)
    and (direct == place or is_within(kept_in, direct, place, levels - 1))
}

// The place is around the thing, however far out.
pub spec fn is_inside(kept_in: Map<Key, Key>, thing: Key, place: Key) -> Bool {
  opaque
  any depth: Depth { is_within(kept_in, thing, place, depth.levels) }
}

pub spec fn has_no_loop(kept_in: Map<Key, Key>) -> Bool {
  opaque
  every place: Key { not is_inside(kept_in, place, place) }
}

// Going outward from the thing comes to something that has no place.
pub spec fn has_outside(kept_in: Map<Key, Key>, thing: Key) -> Bool {
  not kept_in.has(thing)
    or any last: Key { is_inside(kept_in, thing, last) and not kept_in.has(last) }
}

// The outermost of these places that's around the thing.
// allow(may-not-terminate): `Inventory.set_place` never puts a place inside itself.
pub fn outermost(kept_in: Map<Key, Key>, thing: Key, among: Set<Key>) -> Key? {
  claim if result is some(place) { among.has(place) and is_inside(kept_in, thing, place) }
  claim every other in among { not is_inside(kept_in, result else thing, other) }
  claim has_outside(kept_in, thing)

  proof look_outward(kept_in, thing)
  direct = try kept_in.get(thing)
  if outermost(kept_in, direct, among) is some(place) { return place }
  if among.has(direct) { direct } else { none }
}

// All that's inside the place, however deep. The time is linear in the size of `kept_in`.
pub fn contents(kept_in: Map<Key, Key>, place: Key) -> Set<Key> {
  claim every thing: Key { result.has(thing) == is_inside(kept_in, thing, place) }

  var known = Map<Key, Bool>()
  var inside = Set<Key>()
  for thing, _ in kept_in {
    invariant every key, answer in known { answer == is_inside(kept_in, key, place) }

    if is_inside_cached(kept_in, thing, place, edit known) { inside.add(thing) }
  }

  inside
}

// `known` has the answers for the places passed so far, so that each is only walked through once.
// allow(may-not-terminate): `Inventory.set_place` never puts a place inside itself.
fn is_inside_cached(
  kept_in: Map<Key, Key>,
  thing: Key,
  place: Key,
  edit known: Map<Key, Bool>,
) -> Bool {
  proved require every key, answer in known { answer == is_inside(kept_in, key, place) }
  claim every key, answer in known { answer == is_inside(kept_in, key, place) }
  claim result == is_inside(kept_in, thing, place)

  proof look_outward(kept_in, thing)
  direct = kept_in.get(thing) else return false
  if direct == place { return true }
  if known.get(direct) is some(answer) { return answer }
  answer = is_inside_cached(kept_in, direct, place, edit known)
  known[direct] = answer
  answer
}

// A thing is inside its own place and each place around that, and no other.
pub proof fn look_outward(kept_in: Map<Key, Key>, thing: Key) {
  claim every place: Key {
    is_inside(kept_in, thing, place)
      == (kept_in.get(thing) is some(direct)
        and (direct == place or is_inside(kept_in, direct, place)))
  }

  if kept_in.get(thing) is some(direct) {
    within_is_inside(kept_in, thing, direct, Depth { levels: 1 })
    prove every place: Key, depth: Depth {
      if is_within(kept_in, direct, place, depth.levels) { is_inside(kept_in, thing, place) }
    } by {
      within_is_inside(kept_in, thing, place, Depth { levels: depth.levels + 1 })
    }

    prove every place: Key, depth: Depth {
      if is_within(kept_in, thing, place, depth.levels) {
        direct == place or is_inside(kept_in, direct, place)
      }
    } by {
      within_is_inside(kept_in, direct, place, Depth { levels: depth.levels - 1 })
    }
  }
}

proof fn within_is_inside(kept_in: Map<Key, Key>, thing: Key, place: Key, depth: Depth) {
  claim if is_within(kept_in, thing, place, depth.levels) { is_inside(kept_in, thing, place) }
}

pub proof fn nothing_is_inside_an_empty_place(kept_in: Map<Key, Key>, place: Key) {
  claim if every _, direct in kept_in { direct != place } {
    every thing: Key { not is_inside(kept_in, thing, place) }
  }
}

// Taking out some entries doesn't change what's around a thing that was inside none of them.
pub proof fn the_rest_stay_put(
  before: Map<Key, Key>,
  left: Map<Key, Key>,
  gone: [Key],
  thing: Key,
) {
  require lacks_just(left, before, gone)
  claim if not gone.has(thing) and (every key in gone { not is_inside(before, thing, key) }) {
    every place: Key {
      is_inside(left, thing, place) == is_inside(before, thing, place)
    }
  }

  if not gone.has(thing) and (every key in gone { not is_inside(before, thing, key) }) {
    prove every place: Key, depth: Depth {
      is_within(left, thing, place, depth.levels) == is_within(before, thing, place, depth.levels)
    } by {
      stays_within(before, left, gone, thing, place, depth.levels)
    }
  }
}

pub spec fn lacks_just(left: Map<Key, Key>, before: Map<Key, Key>, gone: [Key]) -> Bool {
  every thing: Key {
    was = before.get(thing)
    is_gone = gone.has(thing) or (was is some(place) and gone.has(place))
    left.get(thing) == if is_gone { none } else { was }
  }
}

proof fn stays_within(
  before: Map<Key, Key>,
  left: Map<Key, Key>,
  gone: [Key],
  thing: Key,
  place: Key,
  levels: Int,
) {
  require lacks_just(left, before, gone), not gone.has(thing)
  require every key in gone { not is_inside(before, thing, key) }
  claim is_within(left, thing, place, levels) == is_within(before, thing, place, levels)

  look_outward(before, thing)
  if levels > 0 and before.get(thing) is some(direct) {
    stays_within(before, left, gone, direct, place, levels - 1)
  }
}

// Each place around the thing is open if the one around it is, or if there's none.
pub spec fn opens_inward(kept_in: Map<Key, Key>, thing: Key, open: Set<Key>) -> Bool {
  every place: Key {
    if is_inside(kept_in, thing, place) and not open.has(place) {
      kept_in.get(place) is some(outer) and not open.has(outer)
    }
  }
}

pub proof fn the_innermost_opens(kept_in: Map<Key, Key>, thing: Key, open: Set<Key>) {
  claim if has_outside(kept_in, thing)
      and opens_inward(kept_in, thing, open)
      and kept_in.get(thing) is some(direct) {
    open.has(direct)
  }

  if opens_inward(kept_in, thing, open) and kept_in.get(thing) is some(direct) {
    prove every last: Key, depth: Depth {
      if is_within(kept_in, thing, last, depth.levels) and not kept_in.has(last) {
        open.has(direct)
      }
    } by {
      opens_from(kept_in, thing, open, last, depth.levels)
    }
  }
}

proof fn opens_from(kept_in: Map<Key, Key>, thing: Key, open: Set<Key>, last: Key, levels: Int) {
  require opens_inward(kept_in, thing, open),
    is_within(kept_in, thing, last, levels),
    not kept_in.has(last)
  claim kept_in.get(thing) is some(direct) and open.has(direct)

  look_outward(kept_in, thing)
  if levels > 0 and kept_in.get(thing) is some(direct) {
    if direct != last { opens_from(kept_in, direct, open, last, levels - 1) }
  }
}

spec fn is_at(kept_in: Map<Key, Key>, thing: Key, place: Key) -> Bool {
  thing == place or is_inside(kept_in, thing, place)
}

// Each thing but this one has the place that it had, or none.
pub spec fn moves_at_most(before: Map<Key, Key>, after: Map<Key, Key>, moved: Key) -> Bool {
  every thing, place in after { thing == moved or before.get(thing) == place }
}

// A loop comes only from moving something into itself or its contents.
pub proof fn no_loop_is_made(before: Map<Key, Key>, after: Map<Key, Key>, moved: Key) {
  require moves_at_most(before, after, moved)
  require if after.get(moved) is some(place) { not is_at(before, place, moved) }
  claim if has_no_loop(before) { has_no_loop(after) }

  if has_no_loop(before) {
    prove every key: Key, depth: Depth { not is_within(after, key, key, depth.levels) } by {
      a_new_way_out_passes_the_move(before, after, moved, key, key, depth.levels)
      if after.get(moved) is some(place) { inside_is_transitive(before, place, key, moved) }
    }
  }
}

proof fn a_new_way_out_passes_the_move(
  before: Map<Key, Key>,
  after: Map<Key, Key>,
  moved: Key,
  thing: Key,
  outer: Key,
  levels: Int,
) {
  require moves_at_most(before, after, moved)
  claim if is_within(after, thing, outer, levels) and not is_inside(before, thing, outer) {
    is_at(before, thing, moved) and after.get(moved) is some(place) and is_at(before, place, outer)
  }

  look_outward(before, thing)
  if levels > 0 and after.get(thing) is some(direct) {
    a_new_way_out_passes_the_move(before, after, moved, direct, outer, levels - 1)
  }
}

proof fn inside_is_transitive(kept_in: Map<Key, Key>, thing: Key, inner: Key, outer: Key) {
  claim if is_inside(kept_in, thing, inner) and is_inside(kept_in, inner, outer) {
    is_inside(kept_in, thing, outer)
  }

  if is_inside(kept_in, inner, outer) {
    prove every depth: Depth {
      if is_within(kept_in, thing, inner, depth.levels) { is_inside(kept_in, thing, outer) }
    } by {
      passes_outward(kept_in, thing, inner, outer, depth.levels)
    }
  }
}

proof fn passes_outward(kept_in: Map<Key, Key>, thing: Key, inner: Key, outer: Key, levels: Int) {
  require is_within(kept_in, thing, inner, levels), is_inside(kept_in, inner, outer)
  claim is_inside(kept_in, thing, outer)

  if levels > 0 and kept_in.get(thing) is some(direct) and direct != inner {
    passes_outward(kept_in, direct, inner, outer, levels - 1)
  }
}
