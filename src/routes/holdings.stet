// The routes by which an administrator says who holds what, and each holder confirms it.
import json { Json }
import server/http { Request, Response, SignedIn }
import server/verbs { Verbs }
import ../access
import ../holding_views { HoldingView }
import ../state { database, write_in_turn }
import ../words { Key }

pub fn add_routes(edit router: http.Router<Text>) {
  router.read("GET /registers/:id/holdings", list)
  router.write("PUT /registers/:id/objects/:object/holders/:person", add_holder)
  router.write("DELETE /registers/:id/objects/:object/holders/:person", remove_holder)

  router.read("GET /registers/:id/my/holdings", list_own)
  router.write("POST /registers/:id/my/holdings/:object/confirmation", confirm)
  router.write("DELETE /registers/:id/my/holdings/:object/confirmation", retract)
}

data HoldingsReply is Json { holdings: List<HoldingView> }

fn list(caller: SignedIn<Text>, request: Request, id: Str) -> HoldingsReply {
  now = Clock.now()
  database.read(request, state => {
    inventory = access.read_register(state, caller, id).inventory
    HoldingsReply { holdings: holding_views.list_all(inventory, now) }
  })
}

fn add_holder(
  caller: SignedIn<Text>,
  request: Request,
  id: Str,
  object: Key,
  person: Key,
) -> Response {
  access.write(request, caller, id, (register, _) => {
    register.inventory.add_holding(object, person)
    http.empty(204)
  })
}

fn remove_holder(
  caller: SignedIn<Text>,
  request: Request,
  id: Str,
  object: Key,
  person: Key,
) -> Response {
  access.write(request, caller, id, (register, _) => {
    register.inventory.check_holds(object, person)
    register.inventory.remove_holding(object, person)
    http.empty(204)
  })
}

fn list_own(caller: SignedIn<Text>, request: Request, id: Str) -> HoldingsReply {
  now = Clock.now()
  database.read(request, state => HoldingsReply {
    holdings: access.own_holdings(state, caller, id, now),
  })
}

data ConfirmationReply is Json { confirmed_until: Moment }

fn confirm(caller: SignedIn<Text>, request: Request, id: Str, object: Key) -> Response {
  write_in_turn(request, caller, (state, tx) => {
    confirmed_until = access.confirm_holding(edit state, tx, id, object)
    http.json_of(200, ConfirmationReply { confirmed_until })
  })
}

// For a holder who can no longer find it.
fn retract(caller: SignedIn<Text>, request: Request, id: Str, object: Key) -> Response {
  write_in_turn(request, caller, (state, tx) => {
    access.retract_confirmation(edit state, tx, id, object)
    http.empty(204)
  })
}
