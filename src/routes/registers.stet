// The routes for registers as a whole.
import json { Json }
import server/http { Created, Reply, Request, Response, SignedIn }
import server/members
import server/private_rows { Private }
import server/verbs { Verbs }
import ../access { Membership }
import ../register { ConfirmationDays, Founder, Register }
import ../state { database, write_in_turn }
import ../words { Key, Name }

pub fn add_routes(edit router: http.Router<Text>) {
  router.write("POST /registers", create)
  router.read("GET /registers", list)
  router.read("GET /registers/:id", show)
  router.write("PUT /registers/:id", change_settings)
  router.with(members.slow, group => group.write("DELETE /registers/:id", delete))
}

data NewRegister is Json {
  name: Name,
  confirmation_days: ConfirmationDays = 180,
  administrator: Founder,  // The caller, as the register's first person.
}

data RegisterReply is Json { id: Text, name: Text, confirmation_days: Int }

fn reply_for(id: Str, register: Register) -> RegisterReply {
  RegisterReply { id, name: register.name, confirmation_days: register.confirmation_days }
}

fn create(caller: SignedIn<Text>, request: Request, new: NewRegister) -> Response {
  write_in_turn(request, caller, (state, tx) => {
    id = tx.new_id()
    register = Register(new.name, new.confirmation_days, new.administrator, tx.user_id)
    state.registers.insert(id, Private(id, register))
    Created(reply_for(id, register)).respond()
  })
}

data RegistersReply is Json { registers: List<Membership> }

fn list(caller: SignedIn<Text>, request: Request) -> RegistersReply {
  database.read(request, state => RegistersReply {
    registers: access.memberships(state, caller.id),
  })
}

fn show(caller: SignedIn<Text>, request: Request, id: Str) -> RegisterReply {
  database.read(request, state => reply_for(id, access.read_register(state, caller, id)))
}

data Settings is Json { name: Name, confirmation_days: ConfirmationDays }

fn change_settings(
  caller: SignedIn<Text>,
  request: Request,
  id: Str,
  settings: Settings,
) -> Response {
  access.write(request, caller, id, (register, _) => {
    register.name = settings.name
    register.confirmation_days = settings.confirmation_days
    http.json_of(200, reply_for(id, register))
  })
}

fn delete(caller: SignedIn<Text>, request: Request, id: Str) -> Response {
  access.with_password(request, caller, id, () => write_in_turn(request, caller, (state, tx) => {
    access.delete_register(edit state, edit tx, id)
    http.empty(204)
  }))
}
