// The ways to get each thing that an inventory records, which reach.stet then searches.
import ./inventory { Inventory }
import ./reach { Way }
import ./words { Key, Note }

// These needs, and then the place where the thing is kept, if it has one.
spec fn and_place(needs: [Key], thing: Key, inventory: Inventory) -> [Key] {
  if inventory.kept_in.get(thing) is some(place) { needs + [place] } else { needs }
}

// The only ways to get anything: a person is there to be asked, an object comes from a person whose
// confirmation hasn't expired, and an account or a place opens with all of one of its combinations.
// Whatever is kept in a place needs that too.
pub spec fn is_way(way: Way, inventory: Inventory, now: Moment) -> Bool {
  (inventory.entries.get(way.gives)?.kind == :person and way.needs.is_empty())
    or (any (object, person), holding in inventory.holdings {
      way.gives == object
        and way.needs == and_place([person], object, inventory)
        and holding.confirmed_until is some(until)
        and now < until
    })
    or (any (opens, _), combination in inventory.combinations {
      way.gives == opens
        and way.needs == and_place(combination.needs, opens, inventory)
        and way.note == combination.note
    })
}

pub spec fn offers(ways: [Way], key: Key, needs: [Key]) -> Bool {
  any way in ways { way.gives == key and way.needs == needs }
}

pub spec fn has_every_way(ways: [Way], inventory: Inventory, now: Moment) -> Bool {
  (every key, entry in inventory.entries {
    if entry.kind is :person { offers(ways, key, []) }
  })
    and (every (object, person), holding in inventory.holdings {
      if holding.confirmed_until is some(until) and now < until {
        offers(ways, object, and_place([person], object, inventory))
      }
    })
    and (every (opens, _), combination in inventory.combinations {
      offers(ways, opens, and_place(combination.needs, opens, inventory))
    })
}

// Of an entry's combinations, the one that was recorded first is tried first.
pub fn ways_at(inventory: Inventory, now: Moment) -> List<Way> {
  claim every way in result { is_way(way, inventory, now) }
  claim has_every_way(result, inventory, now)

  var ways = List<Way>()
  for key, entry in inventory.entries {
    if entry.kind is :person { ways.push(Way { gives: key, needs: [] }) }
  }

  for (object, person), holding in inventory.holdings {
    if holding.status(now) is :confirmed { ways.push(way_to(inventory, object, [person], none)) }
  }

  for (opens, _), combination in inventory.combinations {
    ways.push(way_to(inventory, opens, combination.needs, combination.note))
  }

  ways
}

fn way_to(inventory: Inventory, gives: Key, needs: [Key], note: Note?) -> Way {
  claim result.gives == gives and result.note == note
  claim result.needs == and_place(needs, gives, inventory)

  var way = Way { gives, needs, note }
  if inventory.kept_in.get(gives) is some(place) { way.needs.push(place) }
  way
}
