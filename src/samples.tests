// Inventories for the tests of the reports, and a plain model to compare those with.
import error
import ./inventory { Combination, Entry, Inventory, Kind }
import ./words { Key }

pub const today = Moment.from_seconds(1_800_000_000)

// The email's recovery codes are in the vault, whose own recovery needs the email. Ann's phone is
// the only way into that circle, since Bob has never confirmed that he has the vault's kit.
pub fn food_bank() -> Inventory {
  var inventory = Inventory()
  entries: List<(Key, Kind, Text)> = [
    ("ann", :person, "Ann"),
    ("bob", :person, "Bob"),
    ("phone", :device, "Office phone"),
    ("kit", :paper_code, "Emergency kit"),
    ("vault", :account, "Vault"),
    ("email", :account, "Email"),
    ("bank", :account, "Bank"),
  ]
  for (key, kind, name) in entries { inventory.put_entry(key, Entry { kind, name }) }

  inventory.add_holding("phone", "ann")
  inventory.set_confirmation("phone", "ann", today + 24h * 30)
  inventory.add_holding("kit", "bob")

  inventory.put_combination("vault", "reset", Combination { needs: ["email"] })
  inventory.put_combination("vault", "kit", Combination { needs: ["kit"] })
  inventory.put_combination("email", "codes", Combination { needs: ["vault"] })
  inventory.put_combination("email", "sms", Combination {
    needs: ["phone"],
    note: "Ask for a text",
  })

  inventory.put_combination("bank", "branch", Combination { needs: ["bob", "email"] })
  inventory
}

// That, with Bob's kit confirmed. It's in a safe whose number Ann knows, and the safe and the phone
// are in an office that Bob opens.
pub fn food_bank_office() -> Inventory {
  var inventory = food_bank()
  inventory.put_entry("number", Entry { kind: :memorized, name: "Safe number" })
  inventory.put_entry("safe", Entry { kind: :place, name: "Safe" })
  inventory.put_entry("office", Entry { kind: :place, name: "Office" })
  inventory.add_holding("number", "ann")
  inventory.set_confirmation("number", "ann", today + 24h * 30)
  inventory.set_confirmation("kit", "bob", today + 24h * 10)
  inventory.put_combination("safe", "dial", Combination { needs: ["number"] })
  inventory.put_combination("office", "door", Combination { needs: ["bob"] })
  inventory.set_place("kit", "safe")
  inventory.set_place("safe", "office")
  inventory.set_place("phone", "office")
  inventory
}

// A small world has few entries, so that generated ones often depend on each other.
pub table Thing | key: Key | kind: Kind {
  ann           | "ann"    | :person
  bob           | "bob"    | :person
  phone         | "phone"  | :device
  codes         | "codes"  | :paper_code
  email         | "email"  | :account
  vault         | "vault"  | :account
  bank          | "bank"   | :account
  site          | "site"   | :account
  office        | "office" | :place
  safe          | "safe"   | :place
  tin           | "tin"    | :place
}

// A world picks each entry by its position in one of these lists.
const people = Thing.all.filter(thing => thing.kind is :person)
const objects = Thing.all.filter(thing => thing.kind.is_object)
const accounts = Thing.all.filter(thing => thing.kind is :account)
const places = Thing.all.filter(thing => thing.kind is :place)
const possible_needs = Thing.all.filter(thing => thing.kind is not :place)

type Person = Int where 0 <= it < people.size
type Object = Int where 0 <= it < objects.size
type Account = Int where 0 <= it < accounts.size
type Place = Int where 0 <= it < places.size
type Need = Int where 0 <= it < possible_needs.size
type Days = Int where -1 <= it <= 2

pub data Held { object: Object, person: Person, days_left: Days? }
pub data Opens { account: Account, first: Need, second: Need? }

// A place opens to one of the people, or with any one thing.
pub data Lock { person: Person?, need: Need? }

// `locks` is for the three places, and `kept` for the two objects and then those places.
pub data Layout { locks: [Lock; 3], kept: [Place?; 5] }
pub data World { held: [Held; 4], opens: [Opens?; 8], layout: Layout? }

pub fn World.inventory(self) -> Inventory {
  var inventory = Inventory()
  for thing in Thing.all {
    inventory.put_entry(thing.key, Entry { kind: thing.kind, name: thing.name })
  }

  for held in @held {
    (object, person) = (objects[held.object].key, people[held.person].key)
    inventory.add_holding(object, person)
    inventory.set_confirmation(object, person, held.days_left.map(days => today + 24h * days))
  }

  for i, slot in @opens {
    opens = slot else continue
    needs: List<Key> = [
      possible_needs[opens.first].key,
      possible_needs[opens.second else opens.first].key,
    ]
    inventory.put_combination(accounts[opens.account].key, "{i}", Combination { needs })
  }

  if @layout is some(layout) { layout.add_to(edit inventory) }
  inventory
}

fn Layout.add_to(self, edit inventory: Inventory) {
  for i, lock in @locks {
    for j, need in [lock.person.map(at => people[at]), lock.need.map(at => possible_needs[at])] {
      combination = Combination { needs: [need?.key else continue] }
      inventory.put_combination(places[i].key, "{j}", combination)
    }
  }

  for i, thing in Thing.all.filter(each => each.kind.can_have_place) {
    place = places[@kept[i] else continue].key
    if place == thing.key or places_around(inventory, place).has(thing.key) {
      expect inventory.set_place(thing.key, place) fails error.Error { status: 409, .. }
    } else {
      inventory.set_place(thing.key, place)
    }
  }
}

// From the innermost to the outermost.
pub fn places_around(inventory: Inventory, thing: Key) -> List<Key> {
  var around = List<Key>()
  while inventory.kept_in.get(around.last() else thing) is some(place) { around.push(place) }
  around
}

// The model: a thing can be had if it isn't lost, and it and each place around it can be had
// without relying on itself.
// `given_up` has the object and the person of each holding that no longer counts.
pub fn can_get(
  inventory: Inventory,
  now: Moment,
  key: Key,
  without: [Key],
  given_up: [(Key, Key)] = [],
) -> Bool {
  if without.has(key) { return false }
  var excluded = copy without
  excluded.push(key)
  for place in places_around(inventory, key) {
    if not can_get(inventory, now, place, excluded, given_up) { return false }
  }

  match inventory.entries[key].kind {
    :person => true
    :account | :place => inventory.combinations.any(((opens, _), combination) => {
      opens == key
        and combination.needs.all(need => can_get(inventory, now, need, excluded, given_up))
    })
    else => inventory.holdings.any(((object, person), holding) => {
      object == key
        and not without.has(person)
        and not given_up.has((object, person))
        and holding.confirmed_until is some(end)
        and end > now
    })
  }
}
