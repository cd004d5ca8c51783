// Works out what can be reached, and in what order. People, objects, places and accounts are all
// just keys here, and each has some ways to get it. Nothing is reached until a way to it has all
// its needs met, so things that only lead to each other are never reached.
import ./words { Key, Note }

// One way to get something, once all of its `needs` are at hand.
pub data Way { gives: Key, needs: List<Key>, note: Note? = none }

pub spec fn gets(steps: [Way], key: Key) -> Bool {
  any step in steps { step.gives == key }
}

// Each step uses only what earlier steps got.
pub spec fn is_in_order(steps: [Way]) -> Bool {
  every at, step in steps {
    every need in step.needs {
      any earlier in 0..at { steps[earlier].gives == need }
    }
  }
}

// The steps are in order, and each is one of the ways and gets nothing that's lost.
pub spec fn is_plan(steps: [Way], ways: [Way], lost: [Key]) -> Bool {
  is_in_order(steps) and every step in steps { ways.has(step) and not lost.has(step.gives) }
}

// What it means to be within reach. This doesn't depend on how the search below works.
pub spec fn is_reachable(key: Key, ways: [Way], lost: [Key]) -> Bool {
  any steps: List<Way> { is_plan(steps, ways, lost) and gets(steps, key) }
}

// No way leads any further than `reached`.
pub spec fn is_closed(reached: Set<Key>, ways: [Way], lost: [Key]) -> Bool {
  every way in ways {
    reached.has(way.gives) or lost.has(way.gives) or any need in way.needs { not reached.has(need) }
  }
}

// All that can be reached, and a plan that gets it.
pub data Reach { reached: Set<Key>, steps: List<Way> }

// Where several ways would do, the one that's tried first wins. The time is linear in their number.
pub fn explore(ways: [Way], lost: [Key]) -> Reach {
  claim is_plan(result.steps, ways, lost)
  claim every key: Key { result.reached.has(key) == gets(result.steps, key) }
  claim every key: Key { result.reached.has(key) == is_reachable(key, ways, lost) }
  claim is_closed(result.reached, ways, lost)

  users = users_by_need(ways)
  var reached = Set<Key>(), steps = List<Way>()

  // Positions in `ways`. Each is tried once, and again whenever one of its needs is reached.
  var queue = List.filled_by(ways.size, at => at), next = 0
  while next < queue.size {
    invariant every key: Key { reached.has(key) == gets(steps, key) }

    // A way that could lead somewhere new is still in the queue.
    invariant every at, way in ways {
      reached.has(way.gives)
        or lost.has(way.gives)
        or (any need in way.needs { not reached.has(need) })
        or any later in next..queue.size { queue[later] == at }
    }

    way = ways[queue[next]]
    next += 1
    if reached.has(way.gives) or lost.has(way.gives) { continue }
    if not way.needs.all(need => reached.has(need)) { continue }

    reached.add(way.gives)
    steps.push(way)
    if users.get(way.gives) is some(waiting) { queue.extend(waiting) }
  }

  // The queue is empty, so no way leads further, and no other plan can get more than this one.
  prove is_closed(reached, ways, lost)
  prove every key: Key {
    if is_reachable(key, ways, lost) { reached.has(key) }
  } by {
    nothing_is_beyond(reached, ways, lost, key)
  }

  Reach { reached, steps }
}

// For each key, the positions of the ways that need it.
fn users_by_need(ways: [Way]) -> Map<Key, List<Int>> {
  claim every at, way in ways {
    every need in way.needs { result.get(need) is some(users) and users.has(at) }
  }

  var users = Map<Key, List<Int>>()
  for at, way in ways {
    for need in way.needs { users.get_or_insert(need, []).push(at) }
  }

  users
}

// Leaves out the steps that none of the goals depends on.
pub fn steps_toward(goals: [Key], steps: [Way]) -> List<Way> {
  claim every goal in goals {
    if gets(steps, goal) { gets(result, goal) }
  }

  claim every step in result { steps.has(step) }
  claim if is_in_order(steps) { is_in_order(result) }

  var wanted = Set.of(goals), kept = List<Way>()
  for at, step in reverse steps {
    invariant every goal in goals {
      wanted.has(goal) and (not gets(steps[at..], goal) or gets(kept, goal))
    }

    // Each need is met by a kept step, or by an earlier step that will be kept.
    invariant if is_in_order(steps) {
      every position, each in kept {
        every need in each.needs {
          (any earlier in 0..position { kept[earlier].gives == need })
            or (wanted.has(need) and any earlier in 0..at { steps[earlier].gives == need })
        }
      }
    }

    if not wanted.has(step.gives) { continue }
    wanted.extend(step.needs)
    kept.insert(0, step)
  }

  kept
}

pub proof fn nothing_is_beyond(reached: Set<Key>, ways: [Way], lost: [Key], key: Key) {
  require is_closed(reached, ways, lost)
  claim if is_reachable(key, ways, lost) { reached.has(key) }

  prove every steps: List<Way> {
    if is_plan(steps, ways, lost) {
      every step in steps { reached.has(step.gives) }
    }
  } by {
    plan_stays_inside(reached, ways, lost, steps, steps.size)
  }
}

proof fn plan_stays_inside(reached: Set<Key>, ways: [Way], lost: [Key], steps: [Way], count: Int) {
  require is_closed(reached, ways, lost), is_plan(steps, ways, lost), 0 <= count <= steps.size
  claim every at in 0..count { reached.has(steps[at].gives) }

  if count > 0 { plan_stays_inside(reached, ways, lost, steps, count - 1) }
}

// Things that only unlock each other are out of reach: if every way to one of `circle` needs
// another of them, then none is reachable, whatever else is held.
pub proof fn a_closed_circle_is_out_of_reach(circle: [Key], ways: [Way], lost: [Key]) {
  require every way in ways {
    if circle.has(way.gives) {
      any need in way.needs { circle.has(need) }
    }
  }

  claim every key in circle { not is_reachable(key, ways, lost) }

  prove every steps: List<Way> {
    if is_plan(steps, ways, lost) {
      every step in steps { not circle.has(step.gives) }
    }
  } by {
    plan_stays_outside(circle, ways, lost, steps, steps.size)
  }
}

proof fn plan_stays_outside(circle: [Key], ways: [Way], lost: [Key], steps: [Way], count: Int) {
  require every way in ways {
    if circle.has(way.gives) {
      any need in way.needs { circle.has(need) }
    }
  }

  require is_plan(steps, ways, lost), 0 <= count <= steps.size
  claim every at in 0..count { not circle.has(steps[at].gives) }

  if count > 0 { plan_stays_outside(circle, ways, lost, steps, count - 1) }
}

pub spec fn needs_no_more(easier: Way, harder: Way) -> Bool {
  easier.gives == harder.gives and every need in easier.needs { harder.needs.has(need) }
}

pub proof fn more_needs_reach_no_further(
  easier: [Way],
  harder: [Way],
  reached: Set<Key>,
  lost: [Key],
  key: Key,
) {
  require every way in harder {
    any other in easier { needs_no_more(other, way) }
  }

  require is_closed(reached, easier, lost)
  claim if is_reachable(key, harder, lost) { reached.has(key) }

  nothing_is_beyond(reached, harder, lost, key)
}
