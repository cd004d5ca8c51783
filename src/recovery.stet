// What stays reachable after a loss, and the steps that get back in.
import ./inventory { Inventory }
import ./places { is_inside }
import ./reach { Way, gets, is_plan, is_reachable }
import ./words { Key, Note }

// These needs, and then the place where the thing is kept, if it has one.
spec fn and_place(needs: [Key], thing: Key, inventory: Inventory) -> [Key] {
  if inventory.kept_in.get(thing) is some(place) { needs + [place] } else { needs }
}

// The only ways to get anything: a person is there to be asked, an object comes from a person whose
// confirmation hasn't expired, and an account or a place opens with all of one of its combinations.
// Whatever is kept in a place needs that too.
pub spec fn is_way(way: Way, inventory: Inventory, now: Moment) -> Bool {
  (inventory.entries.get(way.gives)?.kind == :person and way.needs.is_empty())
    or (any (object, person), holding in inventory.holdings {
      way.gives == object
        and way.needs == and_place([person], object, inventory)
        and holding.confirmed_until is some(until)
        and now < until
    })
    or (any (opens, _), combination in inventory.combinations {
      way.gives == opens
        and way.needs == and_place(combination.needs, opens, inventory)
        and way.note == combination.note
    })
}

pub spec fn offers(ways: [Way], key: Key, needs: [Key]) -> Bool {
  any way in ways { way.gives == key and way.needs == needs }
}

pub spec fn has_every_way(ways: [Way], inventory: Inventory, now: Moment) -> Bool {
  (every key, entry in inventory.entries {
    if entry.kind is :person { offers(ways, key, []) }
  })
    and (every (object, person), holding in inventory.holdings {
      if holding.confirmed_until is some(until) and now < until {
        offers(ways, object, and_place([person], object, inventory))
      }
    })
    and (every (opens, _), combination in inventory.combinations {
      offers(ways, opens, and_place(combination.needs, opens, inventory))
    })
}

// Of an entry's combinations, the one that was recorded first is tried first.
pub fn ways_at(inventory: Inventory, now: Moment) -> List<Way> {
  claim every way in result { is_way(way, inventory, now) }
  claim has_every_way(result, inventory, now)

  var ways = List<Way>()
  for key, entry in inventory.entries {
    if entry.kind is :person { ways.push(Way { gives: key, needs: [] }) }
  }

  for (object, person), holding in inventory.holdings {
    if holding.status(now) is :confirmed { ways.push(way_to(inventory, object, [person], none)) }
  }

  for (opens, _), combination in inventory.combinations {
    ways.push(way_to(inventory, opens, combination.needs, combination.note))
  }

  ways
}

fn way_to(inventory: Inventory, gives: Key, needs: [Key], note: Note?) -> Way {
  claim result.gives == gives and result.note == note
  claim result.needs == and_place(needs, gives, inventory)

  var way = Way { gives, needs, note }
  if inventory.kept_in.get(gives) is some(place) { way.needs.push(place) }
  way
}

// `Missing.is_true` says what each of these means.
pub type Reason = lost | place_lost | not_held | holder_lost | place_shut | stranded

// `place` is the outermost one that's lost or shut, if that's the reason.
pub data Missing { key: Key, reason: Reason, place: Key? = none }
pub data Blocked { combination: Key, missing: List<Missing> }

// An account that can't be opened, and what each of its combinations lacks.
pub data Stranded { account: Key, is_lost: Bool, combinations: List<Blocked> }

// A place none of whose combinations can be met, and what each of them lacks.
pub data Shut { place: Key, combinations: List<Blocked> }

pub data Recovery {
  recoverable: List<Key>,
  stranded: List<Stranded>,
  steps: List<Way>,
  shut_places: List<Shut>,
}

// Someone other than these people has a current confirmation of the object.
spec fn has_holder(object: Key, inventory: Inventory, now: Moment, besides: [Key]) -> Bool {
  any (held, person), holding in inventory.holdings {
    held == object
      and not besides.has(person)
      and holding.confirmed_until is some(until)
      and now < until
  }
}

// None of the place's combinations can be met. That's apart from whether it's lost, or where it is.
spec fn is_shut(place: Key, inventory: Inventory, ways: [Way], lost: [Key]) -> Bool {
  inventory.entries.get(place)?.kind == :place
    and every (opens, _), combination in inventory.combinations {
      opens != place or any need in combination.needs { not is_reachable(need, ways, lost) }
    }
}

// What each reason tells its reader. An object's is the first of these that's true.
spec fn Missing.is_true(self, inventory: Inventory, now: Moment, ways: [Way], lost: [Key]) -> Bool {
  (kind, kept_in) = (inventory.entries.get(@key)?.kind, inventory.kept_in)
  if lost.has(@key) {
    @reason is :lost and @place is none
  } else if kind?.is_object != true {
    @reason is :stranded and @place is none and kind == :account
  } else if any place in lost { is_inside(kept_in, @key, place) } {
    @reason is :place_lost
      and @place is some(place)
      and is_inside(kept_in, @key, place)
      and lost.has(place)
      and every outer in lost { not is_inside(kept_in, place, outer) }
  } else if not has_holder(@key, inventory, now, []) {
    @reason is :not_held and @place is none
  } else if not has_holder(@key, inventory, now, lost) {
    @reason is :holder_lost and @place is none
  } else {
    @reason is :place_shut
      and @place is some(place)
      and is_inside(kept_in, @key, place)
      and is_shut(place, inventory, ways, lost)
      and every outer: Key {
        not (is_inside(kept_in, place, outer) and is_shut(outer, inventory, ways, lost))
      }
  }
}

// Works out which of these accounts can be opened without what's lost, and how.
pub fn recover(inventory: Inventory, now: Moment, lost: [Key], accounts: [Key]) -> Recovery {
  spec ways = ways_at(inventory, now)
  claim is_plan(result.steps, ways, lost)
  claim every account in result.recoverable { gets(result.steps, account) }
  claim every account in accounts {
    result.recoverable.has(account) == is_reachable(account, ways, lost)
      and result.stranded.any(each => each.account == account)
        == not is_reachable(account, ways, lost)
  }

  // Whatever a stranded account is said to lack is out of reach, for the reason that's given.
  claim every account in result.stranded {
    every blocked in account.combinations {
      every missing in blocked.missing {
        not is_reachable(missing.key, ways, lost) and missing.is_true(inventory, now, ways, lost)
      }
    }
  }

  // It lists just the shut places, and what they're said to lack is true in the same way.
  claim every key: Key {
    result.shut_places.any(each => each.place == key) == is_shut(key, inventory, ways, lost)
  }

  claim every place in result.shut_places {
    every blocked in place.combinations {
      every missing in blocked.missing {
        not is_reachable(missing.key, ways, lost) and missing.is_true(inventory, now, ways, lost)
      }
    }
  }

  all_ways = ways_at(inventory, now)
  found = reach.explore(all_ways, lost)
  shut = find_shut(inventory, found.reached)
  out_of_reach =
    find_missing(inventory, now, lost, found.reached, Set.of(shut), proof_only(all_ways))
  recoverable = accounts.filter(account => found.reached.has(account))
  stranded = accounts.filter(account => not found.reached.has(account)).map(account => Stranded {
    account,
    is_lost: lost.has(account),
    combinations: explain(inventory, account, out_of_reach),
  })

  steps = reach.steps_toward(recoverable, found.steps)
  shut_places =
    shut.map(place => Shut { place, combinations: explain(inventory, place, out_of_reach) })
  Recovery { recoverable, stranded, steps, shut_places }
}

// If each combination of these accounts needs one of them, then no recovery calls one recoverable.
pub proof fn accounts_that_only_unlock_each_other_are_stranded(
  inventory: Inventory,
  now: Moment,
  lost: [Key],
  asked: [Key],
  circle: [Key],
) {
  require every key in circle { inventory.entries.get(key)?.kind == :account }
  require every (account, _), combination in inventory.combinations {
    if circle.has(account) {
      any need in combination.needs { circle.has(need) }
    }
  }

  claim if recover(inventory, now, lost, asked) returns recovery {
    every key in circle { not recovery.recoverable.has(key) }
  }

  reach.a_closed_circle_is_out_of_reach(circle, ways_at(inventory, now), lost)
}

// The objects that someone other than these people has a current confirmation of.
fn confirmed_objects(inventory: Inventory, now: Moment, besides: [Key]) -> Set<Key> {
  claim every object: Key {
    result.has(object) == has_holder(object, inventory, now, besides)
  }

  var objects = Set<Key>()
  for (object, person), holding in inventory.holdings {
    if holding.status(now) is :confirmed and not besides.has(person) { objects.add(object) }
  }

  objects
}

fn find_shut(inventory: Inventory, reached: Set<Key>) -> List<Key> {
  claim every key: Key {
    result.has(key)
      == (inventory.entries.get(key)?.kind == :place
        and every (opens, _), combination in inventory.combinations {
          opens != key or any need in combination.needs { not reached.has(need) }
        })
  }

  var unlocked = Set<Key>()
  for (opens, _), combination in inventory.combinations {
    if combination.needs.all(need => reached.has(need)) { unlocked.add(opens) }
  }

  inventory.entries.keys().filter(key => inventory.kind_of(key) == :place and not unlocked.has(key))
}

// Why each entry that a combination could lack is out of reach. That's worked out once for each,
// since a thousand combinations may need an object that's hundreds of places deep.
fn find_missing(
  inventory: Inventory,
  now: Moment,
  lost: [Key],
  reached: Set<Key>,
  shut: Set<Key>,
  ways: ProofOnly<List<Way>>,
) -> Map<Key, Missing> {
  proved require has_every_way(ways, inventory, now) and reach.is_closed(reached, ways, lost)
  proved require every key: Key { shut.has(key) == is_shut(key, inventory, ways, lost) }
  proved require every key: Key { reached.has(key) == is_reachable(key, ways, lost) }
  claim every _, each in result {
    not reached.has(each.key) and each.is_true(inventory, now, ways, lost)
  }

  (confirmed, held) =
    (confirmed_objects(inventory, now, []), confirmed_objects(inventory, now, lost))
  losses = Set.of(lost)
  var missing = Map<Key, Missing>()
  for key, entry in inventory.entries {
    invariant every _, each in missing {
      not reached.has(each.key) and each.is_true(inventory, now, ways, lost)
    }

    if reached.has(key) or entry.kind is :place { continue }
    proof only_its_place_keeps_back_a_held_object(inventory, now, lost, reached, ways, key)
    prove entry.kind is not :person or lost.has(key)
    why = if losses.has(key) {
      Missing { key, reason: :lost }
    } else if entry.kind is :account {
      Missing { key, reason: :stranded }
    } else if places.outermost(inventory.kept_in, key, losses) is some(place) {
      Missing { key, reason: :place_lost, place }
    } else if not confirmed.has(key) {
      Missing { key, reason: :not_held }
    } else if not held.has(key) {
      Missing { key, reason: :holder_lost }
    } else {
      Missing { key, reason: :place_shut, place: places.outermost(inventory.kept_in, key, shut) }
    }

    prove why.is_true(inventory, now, ways, lost) by { cases why.reason }
    missing[key] = why
  }

  missing
}

// What each combination of an account or a place lacks.
fn explain(inventory: Inventory, entry: Key, out_of_reach: Map<Key, Missing>) -> List<Blocked> {
  claim every blocked in result {
    every missing in blocked.missing {
      any _, each in out_of_reach { each == missing }
    }
  }

  inventory.combinations.filter_map(((opens, key), combination) => {
    if opens != entry { return none }
    Blocked {
      combination: key,
      missing: combination.needs.filter_map(need => out_of_reach.get(need)),
    }
  })
}

proof fn only_its_place_keeps_back_a_held_object(
  inventory: Inventory,
  now: Moment,
  lost: [Key],
  reached: Set<Key>,
  ways: [Way],
  object: Key,
) {
  require has_every_way(ways, inventory, now), reach.is_closed(reached, ways, lost)
  require every key: Key { reached.has(key) == is_reachable(key, ways, lost) }
  claim if has_holder(object, inventory, now, lost)
      and places.has_outside(inventory.kept_in, object) {
    reached.has(object) or lost.has(object) or any place: Key {
      is_inside(inventory.kept_in, object, place)
        and (lost.has(place) or is_shut(place, inventory, ways, lost))
    }
  }

  prove every place: Key {
    if inventory.entries.get(place)?.kind == :place
        and not reached.has(place)
        and not lost.has(place)
        and not is_shut(place, inventory, ways, lost) {
      inventory.kept_in.get(place) is some(outer) and not reached.has(outer)
    }
  }

  places.the_innermost_opens(inventory.kept_in, object, reached)
}
