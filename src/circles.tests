import random
import ./inventory { Combination, Entry }
import ./samples { Thing, World, can_get, food_bank, food_bank_office, places_around, today }

test "the email and the vault are a circle, and the bank that depends on them isn't in it" {
  ways_in: List<WayIn> = [
    WayIn { account: "vault", combination: "kit" },
    WayIn { account: "email", combination: "sms" },
  ]
  circle = Circle { accounts: ["email", "vault"], through: [], ways_in, stranded: [] }
  expect find(food_bank(), today, []) == [circle]
  expect find(food_bank(), today, ["phone"]) == [Circle { ..circle, stranded: ["email", "vault"] }]
}

test "an account that holds its own codes is a circle" {
  var inventory = food_bank()
  inventory.put_combination("bank", "branch", Combination { needs: ["bob", "bank"] })
  expect find(inventory, today, [])[0]
    == Circle { accounts: ["bank"], through: [], ways_in: [], stranded: ["bank"] }
}

// Whether `entry` depends on `other`, by a chain of combinations and places that avoids `passed`.
fn depends_on(inventory: Inventory, entry: Key, other: Key, passed: [Key] = []) -> Bool {
  if passed.has(entry) { return false }
  var needs = places_around(inventory, entry), chain = copy passed
  chain.push(entry)
  for (opens, _), combination in inventory.combinations {
    if opens == entry { needs.extend(combination.needs) }
  }

  Set.of(needs).any(need => need == other or depends_on(inventory, need, other, chain))
}

fn Circle.entries(self) -> List<Key> { @accounts + @through }

test "two entries share a circle just when each depends on the other" (world: World) {
  inventory = world.inventory()
  found = find(inventory, today, [])
  for a in inventory.entries.keys() {
    for b in inventory.entries.keys() {
      is_mutual = depends_on(inventory, a, b) and depends_on(inventory, b, a)
      shared = found.count(circle => circle.entries().has(a) and circle.entries().has(b))
      expect shared == if is_mutual { 1 } else { 0 }
    }
  }

  for circle in found {
    expect circle.accounts.is_sorted() and circle.through.is_sorted()
    expect circle.accounts == circle.entries().filter(key => inventory.accounts().has(key))
    expect circle.stranded == circle.accounts.filter(key => not can_get(inventory, today, key, []))
    if circle.ways_in.is_empty() { expect circle.stranded == circle.accounts }
  }
}

test "a circle's ways in, and what a loss strands in it, agree with the model" (
  world: World,
  things: [Thing?; 2],
) {
  (inventory, lost) = (world.inventory(), things.filter_map(thing => thing?.key))
  for circle in find(inventory, today, lost) {
    // A way in needs nothing that leads back to the account that it opens.
    ways_in = inventory.combinations.filter(((opens, _), combination) => {
      needs = places_around(inventory, opens) + combination.needs
      circle.entries().has(opens) and not needs.any(need => depends_on(inventory, need, opens))
    })

    expect circle.ways_in == ways_in.keys().map(((opens, combination)) => {
      if circle.accounts.has(opens) {
        WayIn { account: opens, combination }
      } else {
        WayIn { place: opens, combination }
      }
    })

    expect circle.stranded
      == circle.accounts.filter(key => not can_get(inventory, today, key, lost))
  }
}

test "a way in may come from another circle, but can't need anything in its own" {
  var inventory = food_bank()
  inventory.put_combination("bank", "app", Combination { needs: ["phone", "bank"] })
  expect find(inventory, today, [])[0].ways_in == [WayIn { account: "bank", combination: "branch" }]
}

test "a safe's dial is no way into a circle that the office around it is in" {
  var inventory = food_bank_office()
  inventory.put_combination("office", "door", Combination { needs: ["kit"] })
  expect find(inventory, today, [])[1]
    == Circle { accounts: [], through: ["kit", "office", "safe"], ways_in: [], stranded: [] }
}

// A small world has no room for long circles, or for several that lead to one another.
test "the circles among 30 accounts agree with a table of who depends on whom" (seed: u64) {
  keys: List<Key> = List.filled_by(30, i => i.zero_pad(2))
  var inventory = Inventory(), depends = [[false; 30]; 30], rng = random.new(seed)
  for key in keys {
    inventory.put_entry(key, Entry { kind: :account, name: "Account" })
  }

  for i in 0..rng.below(40) {
    (account, needs) = (rng.below(30), List.filled_by(1 + rng.below(3), _ => rng.below(30)))
    inventory.put_combination(keys[account], "{i}", Combination {
      needs: needs.map(at => keys[at]),
    })

    for need in needs { depends[account][need] = true }
  }

  for via in 0..30 {
    for a in 0..30 {
      for b in 0..30 {
        if depends[a][via] and depends[via][b] { depends[a][b] = true }
      }
    }
  }

  found = find(inventory, today, [])
  for a in 0..30 {
    for b in 0..30 {
      shared = found.count(circle => circle.accounts.has(keys[a]) and circle.accounts.has(keys[b]))
      expect shared == if depends[a][b] and depends[b][a] { 1 } else { 0 }
    }
  }
}
