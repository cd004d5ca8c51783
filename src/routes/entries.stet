// The routes by which an administrator records entries and combinations.
import json { Json }
import server/http { Request, Response, SignedIn }
import server/verbs { Verbs }
import ../access
import ../inventory { Combination, Entry, Kind, Needs }
import ../state { database }
import ../words { Key, Name, Note }

pub fn add_routes(edit router: http.Router<Text>) {
  router.read("GET /registers/:id/entries", list)
  router.write("PUT /registers/:id/entries/:key", put_entry)
  router.write("DELETE /registers/:id/entries/:key", delete_entry)
  router.write("PUT /registers/:id/accounts/:account/combinations/:key", put_combination)
  router.write("DELETE /registers/:id/accounts/:account/combinations/:key", delete_combination)
}

data EntryReply { key: Text, kind: Kind, name: Text }
data CombinationReply { account: Text, key: Text, needs: List<Key>, note: Note? }
data EntriesReply is Json { entries: List<EntryReply>, combinations: List<CombinationReply> }

fn list(caller: SignedIn<Text>, request: Request, id: Str) -> EntriesReply {
  database.read(request, state => {
    inventory = access.read_register(state, caller, id).inventory
    EntriesReply {
      entries: inventory.entries.map((key, entry) => EntryReply {
        key,
        kind: entry.kind,
        name: entry.name,
      }),
      combinations: inventory.combinations.map(((account, key), combination) => {
        CombinationReply { account, key, needs: combination.needs, note: combination.note }
      }),
    }
  })
}

data NewEntry is Json { kind: Kind, name: Name }

fn put_entry(
  caller: SignedIn<Text>,
  request: Request,
  id: Str,
  key: Key,
  new: NewEntry,
) -> Response {
  access.write(request, caller, id, (register, _) => {
    register.inventory.put_entry(key, Entry { kind: new.kind, name: new.name })
    http.empty(204)
  })
}

// This is for what's already gone, so it doesn't ask what that strands.
fn delete_entry(caller: SignedIn<Text>, request: Request, id: Str, key: Key) -> Response {
  access.write(request, caller, id, (register, _) => {
    register.remove_entry(key)
    http.empty(204)
  })
}

data NewCombination is Json { needs: Needs, note: Note? }

fn put_combination(
  caller: SignedIn<Text>,
  request: Request,
  id: Str,
  account: Key,
  key: Key,
  new: NewCombination,
) -> Response {
  access.write(request, caller, id, (register, _) => {
    combination = Combination { needs: Set.of(new.needs).into_list(), note: new.note }
    register.inventory.put_combination(account, key, combination)
    http.empty(204)
  })
}

fn delete_combination(
  caller: SignedIn<Text>,
  request: Request,
  id: Str,
  account: Key,
  key: Key,
) -> Response {
  access.write(request, caller, id, (register, _) => {
    register.inventory.remove_combination(account, key)
    http.empty(204)
  })
}
