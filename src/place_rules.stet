// Proves what places must never do to a recovery. Nothing calls this code.
import ./inventory { Inventory }
import ./places { is_inside }
import ./reach { Way, is_in_order }
import ./recovery { recover }
import ./ways { has_every_way, is_way, ways_at }
import ./words { Key }

// Earlier steps have opened every place around what this one gets.
spec fn is_opened_first(steps: [Way], at: Int, kept_in: Map<Key, Key>) -> Bool {
  steps.get(at) is some(step) and every place: Key {
    if is_inside(kept_in, step.gives, place) {
      any earlier in 0..at { steps[earlier].gives == place }
    }
  }
}

pub proof fn no_plan_takes_from_an_unopened_place(
  inventory: Inventory,
  now: Moment,
  lost: [Key],
  asked: [Key],
) {
  claim if recover(inventory, now, lost, asked) returns plan {
    every at in 0..plan.steps.size { is_opened_first(plan.steps, at, inventory.kept_in) }
  }

  steps = recover(inventory, now, lost, asked).steps
  places_open_in_order(steps, inventory.kept_in, steps.size)
}

proof fn places_open_in_order(steps: [Way], kept_in: Map<Key, Key>, count: Int) {
  require is_in_order(steps), 0 <= count <= steps.size
  require every step in steps {
    if kept_in.get(step.gives) is some(place) { step.needs.has(place) }
  }

  claim every at in 0..count { is_opened_first(steps, at, kept_in) }

  if count > 0 {
    places_open_in_order(steps, kept_in, count - 1)

    // The step needs its own place, whose step came after those for all the places further out.
    places.look_outward(kept_in, steps[count - 1].gives)
  }
}

// `Inventory.set_place` claims that it leaves `after` like this.
pub proof fn a_first_place_recovers_nothing_more(
  before: Inventory,
  after: Inventory,
  thing: Key,
  place: Key,
  now: Moment,
  lost: [Key],
  account: Key,
) {
  require not before.kept_in.has(thing), after.moves_just(before, thing, place)
  claim if recover(before, now, lost, [account]) returns first
      and recover(after, now, lost, [account]) returns second {
    first.recoverable.has(account) or not second.recoverable.has(account)
  }

  (easier, harder) = (ways_at(before, now), ways_at(after, now))
  a_first_place_only_adds_needs(before, after, thing, place, now, easier, harder)
  reach.more_needs_reach_no_further(
    easier,
    harder,
    reach.explore(easier, lost).reached,
    lost,
    account,
  )
}

proof fn a_first_place_only_adds_needs(
  before: Inventory,
  after: Inventory,
  thing: Key,
  place: Key,
  now: Moment,
  easier: [Way],
  harder: [Way],
) {
  require not before.kept_in.has(thing), after.moves_just(before, thing, place)
  require has_every_way(easier, before, now), every way in harder { is_way(way, after, now) }
  claim every way in harder {
    any other in easier { reach.needs_no_more(other, way) }
  }
}
