// Finds the accounts whose recovery leads back to themselves.
import graph
import ./inventory { Inventory }
import ./reach { is_reachable }
import ./recovery { ways_at }
import ./words { Key }

pub data WayIn { account: Key, combination: Key }

// Accounts that each help to open all the others, directly or through one another. An account that
// helps to open itself is a circle too.
pub data Circle {
  accounts: List<Key>,
  // Their combinations that need none of them, whether or not those work now.
  ways_in: List<WayIn>,
  stranded: List<Key>,
}

// Circles, and the accounts in each, are in the order of their keys.
pub fn find(inventory: Inventory, now: Moment, lost: [Key]) -> List<Circle> {
  claim every circle in result {
    every account: Key, key: Key {
      circle.ways_in.has(WayIn { account, combination: key })
        == (circle.accounts.has(account)
          and inventory.combinations.get((account, key)) is some(combination)
          and every need in combination.needs { not circle.accounts.has(need) })
    }
  }

  claim every circle in result {
    every account: Key {
      circle.stranded.has(account)
        == (circle.accounts.has(account)
          and not is_reachable(account, ways_at(inventory, now), lost))
    }
  }

  reached = reach.explore(ways_at(inventory, now), lost).reached
  groups(inventory).map(accounts => {
    inside = Set.of(accounts)
    Circle {
      accounts,
      ways_in: inventory.combinations.filter_map(((account, key), combination) => {
        if not inside.has(account) or combination.needs.any(need => inside.has(need)) {
          return none
        }

        WayIn { account, combination: key }
      }),
      stranded: accounts.filter(account => not reached.has(account)),
    }
  })
}

fn groups(inventory: Inventory) -> List<List<Key>> {
  var links = List<(Key, Key)>(), needs_itself = Set<Key>()
  for (account, _), combination in inventory.combinations {
    for need in combination.needs { links.push((account, need)) }
    if combination.needs.has(account) { needs_itself.add(account) }
  }

  graph.strongly_connected_components(inventory.entries.keys(), links)
    .filter(group => group.size > 1 or needs_itself.has(group[0]))
    .map(group => group.sorted())
    .sorted()
}
