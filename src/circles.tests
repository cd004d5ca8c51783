import random
import ./inventory { Combination, Entry }
import ./samples { Thing, World, can_get, food_bank, today }

test "the email and the vault are a circle, and the bank that depends on them isn't in it" {
  ways_in: List<WayIn> = [
    WayIn { account: "vault", combination: "kit" },
    WayIn { account: "email", combination: "sms" },
  ]
  circle = Circle { accounts: ["email", "vault"], ways_in, stranded: [] }
  expect find(food_bank(), today, []) == [circle]
  expect find(food_bank(), today, ["phone"]) == [Circle { ..circle, stranded: ["email", "vault"] }]
}

test "an account that holds its own codes is a circle" {
  var inventory = food_bank()
  inventory.put_combination("bank", "branch", Combination { needs: ["bo", "bank"] })
  expect find(inventory, today, [])[0]
    == Circle { accounts: ["bank"], ways_in: [], stranded: ["bank"] }
}

// Whether `account` depends on `other` by a chain of 1 to `links` combinations.
fn depends_on(inventory: Inventory, account: Key, other: Key, links: Int) -> Bool {
  links > 0 and inventory.combinations.any(((opens, _), combination) => {
    opens == account
      and combination.needs.any(
        need => need == other or depends_on(inventory, need, other, links - 1)
      )
  })
}

test "two accounts share a circle just when each depends on the other" (world: World) {
  inventory = world.inventory()
  found = find(inventory, today, [])
  for a in inventory.accounts() {
    for b in inventory.accounts() {
      is_mutual = depends_on(inventory, a, b, 4) and depends_on(inventory, b, a, 4)
      shared = found.count(circle => circle.accounts.has(a) and circle.accounts.has(b))
      expect shared == if is_mutual { 1 } else { 0 }
    }
  }

  for circle in found {
    expect circle.stranded == circle.accounts.filter(key => not can_get(inventory, today, key, []))
    if circle.ways_in.is_empty() { expect circle.stranded == circle.accounts }
  }
}

test "a circle's ways in, and what a loss strands in it, agree with the model" (
  world: World,
  things: [Thing?; 2],
) {
  (inventory, lost) = (world.inventory(), things.filter_map(thing => thing?.key))
  for circle in find(inventory, today, lost) {
    // A way in needs nothing that leads back to the account that it opens.
    ways_in = inventory.combinations.filter(((account, _), combination) => {
      circle.accounts.has(account)
        and not combination.needs.any(need => depends_on(inventory, need, account, 4))
    })

    expect circle.ways_in.map(way => (way.account, way.combination)) == ways_in.keys()
    expect circle.stranded
      == circle.accounts.filter(key => not can_get(inventory, today, key, lost))
  }
}

test "a way in may come from another circle, but can't need anything in its own" {
  var inventory = food_bank()
  inventory.put_combination("bank", "app", Combination { needs: ["phone", "bank"] })
  expect find(inventory, today, [])[0].ways_in == [WayIn { account: "bank", combination: "branch" }]
}

// A small world has no room for long circles, or for several that lead to one another.
test "the circles among 30 accounts agree with a table of who depends on whom" (seed: u64) {
  keys: List<Key> = List.filled_by(30, i => i.zero_pad(2))
  var inventory = Inventory(), depends = [[false; 30]; 30], rng = random.new(seed)
  for key in keys {
    inventory.put_entry(key, Entry { kind: :account, name: "Account" })
  }

  for i in 0..rng.below(40) {
    (account, needs) = (rng.below(30), List.filled_by(1 + rng.below(3), _ => rng.below(30)))
    inventory.put_combination(keys[account], "{i}", Combination {
      needs: needs.map(at => keys[at]),
    })

    for need in needs { depends[account][need] = true }
  }

  for via in 0..30 {
    for a in 0..30 {
      for b in 0..30 {
        if depends[a][via] and depends[via][b] { depends[a][b] = true }
      }
    }
  }

  found = find(inventory, today, [])
  for a in 0..30 {
    for b in 0..30 {
      shared = found.count(circle => circle.accounts.has(keys[a]) and circle.accounts.has(keys[b]))
      expect shared == if depends[a][b] and depends[b][a] { 1 } else { 0 }
    }
  }
}
