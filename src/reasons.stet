// Why something is out of reach: which places are shut, and what each combination lacks.
import ./inventory { Inventory }
import ./places { is_inside }
import ./reach { Way, is_reachable }
import ./ways { has_every_way }
import ./words { Key }

// `Missing.is_true` says what each of these means.
pub type Reason = lost | place_lost | not_held | holder_lost | place_shut | stranded

// `place` is the outermost one that's lost or shut, if that's the reason.
pub data Missing { key: Key, reason: Reason, place: Key? = none }
pub data Blocked { combination: Key, missing: List<Missing> }

// Someone other than these people has a current confirmation of the object.
spec fn has_holder(object: Key, inventory: Inventory, now: Moment, besides: [Key]) -> Bool {
  any (held, person), holding in inventory.holdings {
    held == object
      and not besides.has(person)
      and holding.confirmed_until is some(until)
      and now < until
  }
}

// None of the place's combinations can be met. That's apart from whether it's lost, or where it is.
pub spec fn is_shut(place: Key, inventory: Inventory, ways: [Way], lost: [Key]) -> Bool {
  inventory.entries.get(place)?.kind == :place
    and every (opens, _), combination in inventory.combinations {
      opens != place or any need in combination.needs { not is_reachable(need, ways, lost) }
    }
}

// What each reason tells its reader. An object's is the first of these that's true.
pub spec fn Missing.is_true(
  self,
  inventory: Inventory,
  now: Moment,
  ways: [Way],
  lost: [Key],
) -> Bool {
  (kind, kept_in) = (inventory.entries.get(@key)?.kind, inventory.kept_in)
  if lost.has(@key) {
    @reason is :lost and @place is none
  } else if kind?.is_object != true {
    @reason is :stranded and @place is none and kind == :account
  } else if any place in lost { is_inside(kept_in, @key, place) } {
    @reason is :place_lost
      and @place is some(place)
      and is_inside(kept_in, @key, place)
      and lost.has(place)
      and every outer in lost { not is_inside(kept_in, place, outer) }
  } else if not has_holder(@key, inventory, now, []) {
    @reason is :not_held and @place is none
  } else if not has_holder(@key, inventory, now, lost) {
    @reason is :holder_lost and @place is none
  } else {
    @reason is :place_shut
      and @place is some(place)
      and is_inside(kept_in, @key, place)
      and is_shut(place, inventory, ways, lost)
      and every outer: Key {
        not (is_inside(kept_in, place, outer) and is_shut(outer, inventory, ways, lost))
      }
  }
}

// The objects that someone other than these people has a current confirmation of.
fn confirmed_objects(inventory: Inventory, now: Moment, besides: [Key]) -> Set<Key> {
  claim every object: Key {
    result.has(object) == has_holder(object, inventory, now, besides)
  }

  var objects = Set<Key>()
  for (object, person), holding in inventory.holdings {
    if holding.status(now) is :confirmed and not besides.has(person) { objects.add(object) }
  }

  objects
}

pub fn find_shut(inventory: Inventory, reached: Set<Key>) -> List<Key> {
  claim every key: Key {
    result.has(key)
      == (inventory.entries.get(key)?.kind == :place
        and every (opens, _), combination in inventory.combinations {
          opens != key or any need in combination.needs { not reached.has(need) }
        })
  }

  var unlocked = Set<Key>()
  for (opens, _), combination in inventory.combinations {
    if combination.needs.all(need => reached.has(need)) { unlocked.add(opens) }
  }

  inventory.entries.keys().filter(key => inventory.kind_of(key) == :place and not unlocked.has(key))
}

// Why each entry that a combination could lack is out of reach. That's worked out once for each,
// since a thousand combinations may need an object that's hundreds of places deep.
pub fn find_missing(
  inventory: Inventory,
  now: Moment,
  lost: [Key],
  reached: Set<Key>,
  shut: Set<Key>,
  ways: ProofOnly<List<Way>>,
) -> Map<Key, Missing> {
  proved require has_every_way(ways, inventory, now) and reach.is_closed(reached, ways, lost)
  proved require every key: Key { shut.has(key) == is_shut(key, inventory, ways, lost) }
  proved require every key: Key { reached.has(key) == is_reachable(key, ways, lost) }
  claim every _, each in result {
    not reached.has(each.key) and each.is_true(inventory, now, ways, lost)
  }

  held_by_anyone = confirmed_objects(inventory, now, [])
  held_by_those_left = confirmed_objects(inventory, now, lost)
  losses = Set.of(lost)
  var missing = Map<Key, Missing>()
  for key, entry in inventory.entries {
    invariant every _, each in missing {
      not reached.has(each.key) and each.is_true(inventory, now, ways, lost)
    }

    if reached.has(key) or entry.kind is :place { continue }
    proof only_its_place_keeps_back_a_held_object(inventory, now, lost, reached, ways, key)
    prove entry.kind is not :person or lost.has(key)
    why = if losses.has(key) {
      Missing { key, reason: :lost }
    } else if entry.kind is :account {
      Missing { key, reason: :stranded }
    } else if places.outermost(inventory.kept_in, key, losses) is some(place) {
      Missing { key, reason: :place_lost, place }
    } else if not held_by_anyone.has(key) {
      Missing { key, reason: :not_held }
    } else if not held_by_those_left.has(key) {
      Missing { key, reason: :holder_lost }
    } else {
      Missing { key, reason: :place_shut, place: places.outermost(inventory.kept_in, key, shut) }
    }

    prove why.is_true(inventory, now, ways, lost) by { cases why.reason }
    missing[key] = why
  }

  missing
}

// What each combination of an account or a place lacks.
pub fn explain(inventory: Inventory, entry: Key, out_of_reach: Map<Key, Missing>) -> List<Blocked> {
  claim every blocked in result {
    every missing in blocked.missing {
      any _, each in out_of_reach { each == missing }
    }
  }

  inventory.combinations.filter_map(((opens, key), combination) => {
    if opens != entry { return none }
    Blocked {
      combination: key,
      missing: combination.needs.filter_map(need => out_of_reach.get(need)),
    }
  })
}

proof fn only_its_place_keeps_back_a_held_object(
  inventory: Inventory,
  now: Moment,
  lost: [Key],
  reached: Set<Key>,
  ways: [Way],
  object: Key,
) {
  require has_every_way(ways, inventory, now), reach.is_closed(reached, ways, lost)
  require every key: Key { reached.has(key) == is_reachable(key, ways, lost) }
  claim if has_holder(object, inventory, now, lost)
      and places.has_outside(inventory.kept_in, object) {
    reached.has(object) or lost.has(object) or any place: Key {
      is_inside(inventory.kept_in, object, place)
        and (lost.has(place) or is_shut(place, inventory, ways, lost))
    }
  }

  prove every place: Key {
    if inventory.entries.get(place)?.kind == :place
        and not reached.has(place)
        and not lost.has(place)
        and not is_shut(place, inventory, ways, lost) {
      inventory.kept_in.get(place) is some(outer) and not reached.has(outer)
    }
  }

  places.the_innermost_opens(inventory.kept_in, object, reached)
}
