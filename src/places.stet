// What's inside what. Each function takes `kept_in`, which has the place that's directly around
// each thing.
import ./words { Key }

spec data Depth { levels: Int }

spec fn is_within(kept_in: Map<Key, Key>, thing: Key, place: Key, levels: Int) -> Bool {
  levels > 0
    and kept_in.get(thing) is some(direct)
    and (direct == place or is_within(kept_in, direct, place, levels - 1))
}

// The place is around the thing, however far out.
pub spec fn is_inside(kept_in: Map<Key, Key>, thing: Key, place: Key) -> Bool {
  opaque
  any depth: Depth { is_within(kept_in, thing, place, depth.levels) }
}

// The outermost of these places that's around the thing.
pub fn outermost(kept_in: Map<Key, Key>, thing: Key, among: Set<Key>) -> Key? {
  claim if result is some(place) { among.has(place) and is_inside(kept_in, thing, place) }
  claim every other in among { not is_inside(kept_in, result else thing, other) }

  proof look_outward(kept_in, thing)
  direct = try kept_in.get(thing)
  if outermost(kept_in, direct, among) is some(place) { return place }
  if among.has(direct) { direct } else { none }
}

// A thing is inside its own place and each place around that, and no other.
pub proof fn look_outward(kept_in: Map<Key, Key>, thing: Key) {
  claim every place: Key {
    is_inside(kept_in, thing, place)
      == (kept_in.get(thing) is some(direct)
        and (direct == place or is_inside(kept_in, direct, place)))
  }

  if kept_in.get(thing) is some(direct) {
    within_is_inside(kept_in, thing, direct, Depth { levels: 1 })
    prove every place: Key, depth: Depth {
      if is_within(kept_in, direct, place, depth.levels) { is_inside(kept_in, thing, place) }
    } by {
      within_is_inside(kept_in, thing, place, Depth { levels: depth.levels + 1 })
    }

    prove every place: Key, depth: Depth {
      if is_within(kept_in, thing, place, depth.levels) {
        direct == place or is_inside(kept_in, direct, place)
      }
    } by {
      within_is_inside(kept_in, direct, place, Depth { levels: depth.levels - 1 })
    }
  }
}

proof fn within_is_inside(kept_in: Map<Key, Key>, thing: Key, place: Key, depth: Depth) {
  claim if is_within(kept_in, thing, place, depth.levels) { is_inside(kept_in, thing, place) }
}
