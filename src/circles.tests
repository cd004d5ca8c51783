import ./inventory { Combination }
import ./samples { World, can_get, food_bank, today }

test "the email and the vault are a circle, and the bank that depends on them isn't in it" {
  ways_in: List<WayIn> = [
    WayIn { account: "vault", combination: "kit" },
    WayIn { account: "email", combination: "sms" },
  ]
  circle = Circle { accounts: ["email", "vault"], ways_in, stranded: [] }
  expect find(food_bank(), today, []) == [circle]
  expect find(food_bank(), today, ["phone"]) == [Circle { ..circle, stranded: ["email", "vault"] }]
}

test "an account that holds its own codes is a circle" {
  var inventory = food_bank()
  inventory.put_combination("bank", "branch", Combination { needs: ["bo", "bank"] })
  expect find(inventory, today, [])[0]
    == Circle { accounts: ["bank"], ways_in: [], stranded: ["bank"] }
}

// Whether `account` depends on `other` by a chain of 1 to `links` combinations.
fn depends_on(inventory: Inventory, account: Key, other: Key, links: Int) -> Bool {
  links > 0 and inventory.combinations.any(((opens, _), combination) => {
    opens == account
      and combination.needs.any(
        need => need == other or depends_on(inventory, need, other, links - 1)
      )
  })
}

test "two accounts share a circle just when each depends on the other" (world: World) {
  inventory = world.inventory()
  found = find(inventory, today, [])
  for a in inventory.accounts() {
    for b in inventory.accounts() {
      is_mutual = depends_on(inventory, a, b, 4) and depends_on(inventory, b, a, 4)
      shared = found.count(circle => circle.accounts.has(a) and circle.accounts.has(b))
      expect shared == if is_mutual { 1 } else { 0 }
    }
  }

  for circle in found {
    expect circle.stranded == circle.accounts.filter(key => not can_get(inventory, today, key, []))
    if circle.ways_in.is_empty() { expect circle.stranded == circle.accounts }
  }
}
