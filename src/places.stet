// What's inside what. Each function takes `kept_in`, which has the place that's directly around
// each thing.
import ./words { Key }

spec data Depth { levels: Int }

spec fn is_within(kept_in: Map<Key, Key>, thing: Key, place: Key, levels: Int) -> Bool {
  levels > 0
    and kept_in.get(thing) is some(direct)
    and (direct == place or is_within(kept_in, direct, place, levels - 1))
}

// The place is around the thing, however far out.
pub spec fn is_inside(kept_in: Map<Key, Key>, thing: Key, place: Key) -> Bool {
  opaque
  any depth: Depth { is_within(kept_in, thing, place, depth.levels) }
}

// The outermost of these places that's around the thing.
pub fn outermost(kept_in: Map<Key, Key>, thing: Key, among: Set<Key>) -> Key? {
  claim if result is some(place) { among.has(place) and is_inside(kept_in, thing, place) }
  claim every other in among { not is_inside(kept_in, result else thing, other) }

  proof look_outward(kept_in, thing)
  direct = try kept_in.get(thing)
  if outermost(kept_in, direct, among) is some(place) { return place }
  if among.has(direct) { direct } else { none }
}

// All that's inside the place, however deep. The time is linear in the size of `kept_in`.
pub fn contents(kept_in: Map<Key, Key>, place: Key) -> Set<Key> {
  claim every thing: Key { result.has(thing) == is_inside(kept_in, thing, place) }

  var known = Map<Key, Bool>()
  var inside = Set<Key>()
  for thing, _ in kept_in {
    invariant every key, answer in known { answer == is_inside(kept_in, key, place) }

    if find_out(kept_in, thing, place, edit known) { inside.add(thing) }
  }

  prove every thing: Key { kept_in.has(thing) or not is_inside(kept_in, thing, place) } by {
    look_outward(kept_in, thing)
  }

  inside
}

// Whether the thing is inside the place. `known` has the answers for the places passed so far.
fn find_out(kept_in: Map<Key, Key>, thing: Key, place: Key, edit known: Map<Key, Bool>) -> Bool {
  proved require every key, answer in known { answer == is_inside(kept_in, key, place) }
  claim every key, answer in known { answer == is_inside(kept_in, key, place) }
  claim result == is_inside(kept_in, thing, place)

  proof look_outward(kept_in, thing)
  direct = kept_in.get(thing) else return false
  if direct == place { return true }
  if known.get(direct) is some(answer) { return answer }
  answer = find_out(kept_in, direct, place, edit known)
  known[direct] = answer
  answer
}

// A thing is inside its own place and each place around that, and no other.
pub proof fn look_outward(kept_in: Map<Key, Key>, thing: Key) {
  claim every place: Key {
    is_inside(kept_in, thing, place)
      == (kept_in.get(thing) is some(direct)
        and (direct == place or is_inside(kept_in, direct, place)))
  }

  if kept_in.get(thing) is some(direct) {
    within_is_inside(kept_in, thing, direct, Depth { levels: 1 })
    prove every place: Key, depth: Depth {
      if is_within(kept_in, direct, place, depth.levels) { is_inside(kept_in, thing, place) }
    } by {
      within_is_inside(kept_in, thing, place, Depth { levels: depth.levels + 1 })
    }

    prove every place: Key, depth: Depth {
      if is_within(kept_in, thing, place, depth.levels) {
        direct == place or is_inside(kept_in, direct, place)
      }
    } by {
      within_is_inside(kept_in, direct, place, Depth { levels: depth.levels - 1 })
    }
  }
}

proof fn within_is_inside(kept_in: Map<Key, Key>, thing: Key, place: Key, depth: Depth) {
  claim if is_within(kept_in, thing, place, depth.levels) { is_inside(kept_in, thing, place) }
}

pub proof fn nothing_is_inside_an_empty_place(kept_in: Map<Key, Key>, place: Key) {
  claim if every _, direct in kept_in { direct != place } {
    every thing: Key { not is_inside(kept_in, thing, place) }
  }
}
