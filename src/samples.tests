// Inventories for the tests of the reports, and a plain model to compare those with.
import ./inventory { Combination, Entry, Inventory, Kind }
import ./words { Key }

pub const today = Moment.from_seconds(1_800_000_000)

// The email's recovery codes are in the vault, whose own recovery needs the email. Ann's phone is
// the only way into that circle, since Bo has never confirmed that he has the vault's kit.
pub fn food_bank() -> Inventory {
  var inventory = Inventory()
  entries: List<(Key, Kind, Text)> = [
    ("ann", :person, "Ann"),
    ("bo", :person, "Bo"),
    ("phone", :device, "Office phone"),
    ("kit", :paper_code, "Emergency kit"),
    ("vault", :account, "Vault"),
    ("email", :account, "Email"),
    ("bank", :account, "Bank"),
  ]
  for (key, kind, name) in entries { inventory.put_entry(key, Entry { kind, name }) }

  inventory.add_holding("phone", "ann")
  inventory.set_confirmation("phone", "ann", today + 24h * 30)
  inventory.add_holding("kit", "bo")

  inventory.put_combination("vault", "reset", Combination { needs: ["email"] })
  inventory.put_combination("vault", "kit", Combination { needs: ["kit"] })
  inventory.put_combination("email", "codes", Combination { needs: ["vault"] })
  inventory.put_combination("email", "sms", Combination {
    needs: ["phone"],
    note: "Ask for a text",
  })

  inventory.put_combination("bank", "branch", Combination { needs: ["bo", "email"] })
  inventory
}

// A small world has few entries, so that generated ones often depend on each other.
pub table Thing | key: Key | kind: Kind {
  ann           | "ann"    | :person
  bo            | "bo"     | :person
  phone         | "phone"  | :device
  codes         | "codes"  | :paper_code
  email         | "email"  | :account
  vault         | "vault"  | :account
  bank          | "bank"   | :account
  site          | "site"   | :account
}

type Bit = Int where 0 <= it <= 1
type Account = Int where 4 <= it <= 7
type Days = Int where -1 <= it <= 2

pub data Held { object: Bit, person: Bit, days_left: Days? }
pub data Opens { account: Account, first: Thing, second: Thing? }
pub data World { held: [Held; 4], opens: [Opens?; 8] }

pub fn World.inventory(self) -> Inventory {
  var inventory = Inventory()
  for thing in Thing.all {
    inventory.put_entry(thing.key, Entry { kind: thing.kind, name: thing.name })
  }

  for held in @held {
    (object, person) = (Thing.all[2 + held.object].key, Thing.all[held.person].key)
    inventory.add_holding(object, person)
    inventory.set_confirmation(object, person, held.days_left.map(days => today + 24h * days))
  }

  for i, slot in @opens {
    opens = slot else continue
    needs: List<Key> = [opens.first.key, (opens.second else opens.first).key]
    inventory.put_combination(Thing.all[opens.account].key, "{i}", Combination { needs })
  }

  inventory
}

// The model: a thing can be had if it isn't lost, and can be had without relying on itself.
// `given_up` has the object and the person of each holding that no longer counts.
pub fn can_get(
  inventory: Inventory,
  now: Moment,
  key: Key,
  without: [Key],
  given_up: [(Key, Key)] = [],
) -> Bool {
  if without.has(key) { return false }
  var excluded = copy without
  excluded.push(key)
  match inventory.entries[key].kind {
    :person => true
    :account => inventory.combinations.any(((account, _), combination) => {
      account == key
        and combination.needs.all(need => can_get(inventory, now, need, excluded, given_up))
    })
    else => inventory.holdings.any(((object, person), holding) => {
      object == key
        and not without.has(person)
        and not given_up.has((object, person))
        and holding.confirmed_until is some(end)
        and end > now
    })
  }
}
