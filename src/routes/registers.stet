// The routes for registers as a whole.
import json { Json }
import server/http { Created, Reply, Request, Response, SignedIn }
import server/private_rows { Private }
import server/verbs { Verbs }
import ../register { ConfirmationDays, Register }
import ../state { database }
import ../words { Key, Name }

pub fn add_routes(edit router: http.Router<Text>) { router.write("POST /registers", create) }

data Founder { key: Key }

data NewRegister is Json {
  name: Name,
  confirmation_days: ConfirmationDays = 180,
  administrator: Founder,  // The caller, as the register's first person.
}

data RegisterReply is Json { id: Text, name: Text, confirmation_days: Int }

fn reply_for(id: Str, register: Register) -> RegisterReply {
  RegisterReply { id, name: register.name, confirmation_days: register.confirmation_days }
}

fn create(caller: SignedIn<Text>, request: Request, new: NewRegister) -> Response {
  database.write(request, caller, (state, tx) => {
    id = tx.new_id()
    register = Register(new.name, new.confirmation_days, new.administrator.key, tx.user_id)
    state.registers.insert(id, Private(id, register))
    Created(reply_for(id, register)).respond()
  })
}
