// Finds the accounts, objects and places whose recovery leads back to themselves.
import graph
import ./inventory { Inventory }
import ./reach { is_reachable }
import ./recovery { ways_at }
import ./words { Key }

// A combination of either an account or a place.
pub data WayIn { account: Key? = none, place: Key? = none, combination: Key }

// Entries that each help to reach all the others, directly or through one another. An account that
// helps to open itself is a circle too.
pub data Circle {
  accounts: List<Key>,
  through: List<Key>,  // Its objects and places.
  // Their combinations that need none of them, whether or not those work now.
  ways_in: List<WayIn>,
  stranded: List<Key>,
}

spec fn Circle.has(self, key: Key) -> Bool { @accounts.has(key) or @through.has(key) }

// The place around a place counts as a need.
spec fn Circle.is_way_in(self, opens: Key, key: Key, inventory: Inventory) -> Bool {
  @has(opens)
    and inventory.combinations.get((opens, key)) is some(combination)
    and (every need in combination.needs { not @has(need) })
    and if inventory.kept_in.get(opens) is some(outer) { not @has(outer) }
}

// Circles, and the entries in each, are in the order of their keys.
pub fn find(inventory: Inventory, now: Moment, lost: [Key]) -> List<Circle> {
  claim every circle in result {
    every way: WayIn {
      circle.ways_in.has(way) == match (way.account, way.place) {
        (some(account), none) => inventory.entries.get(account)?.kind == :account
          and circle.is_way_in(account, way.combination, inventory)
        (none, some(place)) => inventory.entries.get(place)?.kind == :place
          and circle.is_way_in(place, way.combination, inventory)
        else => false
      }
    }
  }

  claim every circle in result {
    every account: Key {
      circle.stranded.has(account)
        == (circle.accounts.has(account)
          and not is_reachable(account, ways_at(inventory, now), lost))
    }
  }

  reached = reach.explore(ways_at(inventory, now), lost).reached
  groups(inventory).map(group => {
    accounts = group.filter(key => inventory.kind_of(key) == :account)
    Circle {
      accounts,
      through: group.filter(key => inventory.kind_of(key) != :account),
      ways_in: ways_into(Set.of(group), inventory),
      stranded: accounts.filter(account => not reached.has(account)),
    }
  })
}

fn ways_into(group: Set<Key>, inventory: Inventory) -> List<WayIn> {
  inventory.combinations.filter_map(((opens, key), combination) => {
    if not group.has(opens) or combination.needs.any(need => group.has(need)) { return none }
    if inventory.kept_in.get(opens) is some(outer) and group.has(outer) { return none }

    (account, place) = (inventory.key_if(opens, :account), inventory.key_if(opens, :place))
    WayIn { account, place, combination: key }
  })
}

fn groups(inventory: Inventory) -> List<List<Key>> {
  var links = List<(Key, Key)>(), needs_itself = Set<Key>()
  for (opens, _), combination in inventory.combinations {
    for need in combination.needs { links.push((opens, need)) }
    if combination.needs.has(opens) { needs_itself.add(opens) }
  }

  for thing, place in inventory.kept_in { links.push((thing, place)) }

  graph.strongly_connected_components(inventory.entries.keys(), links)
    .filter(group => group.size > 1 or needs_itself.has(group[0]))
    .map(group => group.sorted())
    .sorted()
}
