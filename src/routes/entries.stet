// The routes by which an administrator records entries, their places and combinations.
import error
import json { Json }
import server/http { Request, Response, SignedIn }
import server/verbs { Verbs }
import ../access
import ../inventory { Combination, Entry, Kind, Needs }
import ../state { database }
import ../words { Key, Name, Note }

pub fn add_routes(edit router: http.Router<Text>) {
  router.read("GET /registers/:id/entries", list)
  router.write("PUT /registers/:id/entries/:key", put_entry)
  router.write("DELETE /registers/:id/entries/:key", delete_entry)
  router.write("PUT /registers/:id/entries/:key/place", set_place)
  router.write("DELETE /registers/:id/entries/:key/place", clear_place)
  router.write("PUT /registers/:id/accounts/:account/combinations/:key", put_for_account)
  router.write("DELETE /registers/:id/accounts/:account/combinations/:key", delete_for_account)
  router.write("PUT /registers/:id/places/:place/combinations/:key", put_for_place)
  router.write("DELETE /registers/:id/places/:place/combinations/:key", delete_for_place)
}

data EntryReply { key: Text, kind: Kind, name: Text, place: Key? }
data CombinationReply { account: Key?, place: Key?, key: Text, needs: List<Key>, note: Note? }
data EntriesReply is Json { entries: List<EntryReply>, combinations: List<CombinationReply> }

fn list(caller: SignedIn<Text>, request: Request, id: Str) -> EntriesReply {
  database.read(request, state => {
    inventory = access.read_register(state, caller, id).inventory
    EntriesReply {
      entries: inventory.entries.map((key, entry) => EntryReply {
        key,
        kind: entry.kind,
        name: entry.name,
        place: inventory.kept_in.get(key),
      }),
      combinations: inventory.combinations.map(((opens, key), combination) => {
        (account, place) = (inventory.key_if(opens, :account), inventory.key_if(opens, :place))
        CombinationReply { account, place, key, needs: combination.needs, note: combination.note }
      }),
    }
  })
}

data NewEntry is Json { kind: Kind, name: Name }

fn put_entry(
  caller: SignedIn<Text>,
  request: Request,
  id: Str,
  key: Key,
  new: NewEntry,
) -> Response {
  access.write(request, caller, id, (register, _) => {
    register.inventory.put_entry(key, Entry { kind: new.kind, name: new.name })
    http.empty(204)
  })
}

// This is for what's already gone, so it doesn't ask what that strands.
fn delete_entry(caller: SignedIn<Text>, request: Request, id: Str, key: Key) -> Response {
  access.write(request, caller, id, (register, _) => {
    register.remove_entry(key)
    http.empty(204)
  })
}

data NewPlace is Json { place: Key }

fn set_place(
  caller: SignedIn<Text>,
  request: Request,
  id: Str,
  key: Key,
  new: NewPlace,
) -> Response {
  access.write(request, caller, id, (register, _) => {
    register.inventory.set_place(key, new.place)
    http.empty(204)
  })
}

fn clear_place(caller: SignedIn<Text>, request: Request, id: Str, key: Key) -> Response {
  access.write(request, caller, id, (register, _) => {
    register.inventory.clear_place(key)
    http.empty(204)
  })
}

data NewCombination is Json { needs: Needs, note: Note? }

// Accounts and places each need their own handlers, since a parameter is named after its part of
// the path, and a malformed key's refusal gives that name.
fn put_for_account(
  caller: SignedIn<Text>,
  request: Request,
  id: Str,
  account: Key,
  key: Key,
  new: NewCombination,
) -> Response {
  set_combination(caller, request, id, :account, account, key, new)
}

fn put_for_place(
  caller: SignedIn<Text>,
  request: Request,
  id: Str,
  place: Key,
  key: Key,
  new: NewCombination,
) -> Response {
  set_combination(caller, request, id, :place, place, key, new)
}

fn delete_for_account(
  caller: SignedIn<Text>,
  request: Request,
  id: Str,
  account: Key,
  key: Key,
) -> Response {
  set_combination(caller, request, id, :account, account, key, none)
}

fn delete_for_place(
  caller: SignedIn<Text>,
  request: Request,
  id: Str,
  place: Key,
  key: Key,
) -> Response {
  set_combination(caller, request, id, :place, place, key, none)
}

// Records a combination of an entry of this kind, or deletes it if `new` is none.
fn set_combination(
  caller: SignedIn<Text>,
  request: Request,
  id: Str,
  kind: Kind,
  opens: Key,
  key: Key,
  new: NewCombination?,
) -> Response {
  access.write(request, caller, id, (register, _) => {
    register.inventory.check_is(opens, kind) catch refusal {
      // A deletion's refusal doesn't say whether the entry or its combination is missing.
      fail if new is none { error.not_found() } else { refusal }
    }

    if new is some(sent) {
      combination = Combination { needs: Set.of(sent.needs).into_list(), note: sent.note }
      register.inventory.put_combination(opens, key, combination)
    } else {
      register.inventory.remove_combination(opens, key)
    }

    http.empty(204)
  })
}
