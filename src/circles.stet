// Finds the accounts, objects and places whose recovery leads back to themselves.
import graph
import ./inventory { Inventory, Kind }
import ./reach { is_reachable }
import ./ways { ways_at }
import ./words { Key }

// A combination of either an account or a place.
pub data WayIn { account: Key? = none, place: Key? = none, combination: Key }

// Entries that each help to reach all the others, directly or through one another. An account that
// helps to open itself is a circle too.
pub data Circle {
  accounts: List<Key>,
  through: List<Key>,  // Its objects and places.
  // Their combinations that need none of them, whether or not those work now.
  ways_in: List<WayIn>,
  stranded: List<Key>,
}

// It's a combination of one of the group that needs none of them. The place around a place counts
// as a need.
spec fn WayIn.leads_into(self, group: [Key], inventory: Inventory) -> Bool {
  either = @account else @place
  opens = either else return false
  (@account is none or @place is none)
    and inventory.entries.get(opens)?.kind
      == (if @place is none { Kind.account } else { Kind.place })
    and group.has(opens)
    and inventory.combinations.get((opens, @combination)) is some(combination)
    and (every need in combination.needs { not group.has(need) })
    and if inventory.kept_in.get(opens) is some(outer) { not group.has(outer) }
}

// Circles, and the entries in each, are in the order of their keys.
pub fn find(inventory: Inventory, now: Moment, lost: [Key]) -> List<Circle> {
  claim every circle in result {
    every way: WayIn {
      circle.ways_in.has(way) == way.leads_into(circle.accounts + circle.through, inventory)
    }
  }

  claim every circle in result {
    (every key in circle.accounts { inventory.entries.get(key)?.kind == :account })
      and every key in circle.through { inventory.entries.get(key)?.kind != :account }
  }

  claim every circle in result {
    every account: Key {
      circle.stranded.has(account)
        == (circle.accounts.has(account)
          and not is_reachable(account, ways_at(inventory, now), lost))
    }
  }

  reached = reach.explore(ways_at(inventory, now), lost).reached
  groups(inventory).map(group => {
    accounts = group.filter(key => inventory.kind_of(key) == :account)
    Circle {
      accounts,
      through: group.filter(key => inventory.kind_of(key) != :account),
      ways_in: ways_into(group, inventory),
      stranded: accounts.filter(account => not reached.has(account)),
    }
  })
}

fn ways_into(group: [Key], inventory: Inventory) -> List<WayIn> {
  claim every way: WayIn { result.has(way) == way.leads_into(group, inventory) }

  inside = Set.of(group)
  inventory.combinations.filter_map(((opens, key), combination) => {
    if not inside.has(opens) or combination.needs.any(need => inside.has(need)) { return none }
    if inventory.kept_in.get(opens) is some(outer) and inside.has(outer) { return none }

    (account, place) = (inventory.key_if(opens, :account), inventory.key_if(opens, :place))
    WayIn { account, place, combination: key }
  })
}

fn groups(inventory: Inventory) -> List<List<Key>> {
  var links = List<(Key, Key)>(), needs_itself = Set<Key>()
  for (opens, _), combination in inventory.combinations {
    for need in combination.needs { links.push((opens, need)) }
    if combination.needs.has(opens) { needs_itself.add(opens) }
  }

  for thing, place in inventory.kept_in { links.push((thing, place)) }

  graph.strongly_connected_components(inventory.entries.keys(), links)
    .filter(group => group.size > 1 or needs_itself.has(group[0]))
    .map(group => group.sorted())
    .sorted()
}
