// The routes that give people seats in a register, and take them away.
import codec
import json { Json }
import sha256
import server/http { Created, Reply, Request, Response, SignedIn }
import server/members
import server/verbs { Verbs }
import ../access
import ../roster { Invitation, Role, invitation_lifetime }
import ../state { database, write_in_turn }
import ../words { Key }

pub fn add_routes(edit router: http.Router<Text>) {
  router.read("GET /registers/:id/seats", list)
  router.write("POST /registers/:id/seats/:person/invitation", create_invitation)
  router.write("DELETE /registers/:id/seats/:person", unseat)
  router.write("DELETE /registers/:id/my/seat", give_up_seat)
  router.with(
    http.Options { sensitive: true },
    group => group.write("POST /invitations/accept", accept),
  )

  // If the whole route were sensitive, a repeated demotion wouldn't get its first reply. The
  // library treats a request as sensitive anyway once its password has been checked.
  router.with(
    http.Options { ..members.slow, sensitive: false },
    group => group.write("PUT /registers/:id/seats/:person/role", set_role),
  )
}

data SeatReply { person: Text, login: Text?, role: Role }
data PendingReply { person: Text, expires: Moment }
data SeatsReply is Json { seats: List<SeatReply>, invitations: List<PendingReply> }

fn list(caller: SignedIn<Text>, request: Request, id: Str) -> SeatsReply {
  roster = database.read(request, state => access.read_register(state, caller, id).roster)
  logins = database.members()
  SeatsReply {
    seats: roster.seats.map((person, seat) => {
      SeatReply { person, login: logins.get(seat.member)?.name, role: seat.role }
    }),
    invitations: roster.invitations.map((person, invitation) => PendingReply {
      person,
      expires: invitation.expires,
    }),
  }
}

data InvitationReply is Json { code: Text, expires: Moment }

fn create_invitation(caller: SignedIn<Text>, request: Request, id: Str, person: Key) -> Response {
  code = codec.hex(Random.bytes(16))
  access.write(request, caller, id, (register, tx) => {
    register.inventory.check_is(person, :person)
    (invited_by, _) = register.roster.seat_of(tx.user_id) else panic("an administrator has a seat")
    expires = tx.now + invitation_lifetime
    register.roster.invite(person, Invitation {
      code_hash: sha256.sha256(code),
      invited_by,
      expires,
    })

    tx.mark_response_secret()
    Created(InvitationReply { code, expires }).respond()
  })
}

data Acceptance is Json { code: Text }

fn accept(caller: SignedIn<Text>, request: Request, acceptance: Acceptance) -> Response {
  write_in_turn(request, caller, (state, tx) => {
    http.json_of(200, access.accept_invitation(edit state, tx, sha256.sha256(acceptance.code)))
  })
}

// `access.with_password` reads the password, so whatever a stranger sends, their refusal is the
// same.
data NewRole is Json { role: Role, password: json.RawJson? }

fn set_role(
  caller: SignedIn<Text>,
  request: Request,
  id: Str,
  person: Key,
  new: NewRole,
) -> Response {
  if new.role is :trustee {
    // An idempotency key is saved with a hash of the body, so leave out any needless password.
    return save_role(caller, request.with_body(`{"role":"trustee"}`), id, person, new.role)
  }

  access.with_password(request, caller, id, () => save_role(caller, request, id, person, new.role))
}

fn save_role(
  caller: SignedIn<Text>,
  request: Request,
  id: Str,
  person: Key,
  role: Role,
) -> Response {
  access.write(request, caller, id, (register, _) => {
    register.roster.set_role(person, role)
    http.empty(204)
  })
}

fn unseat(caller: SignedIn<Text>, request: Request, id: Str, person: Key) -> Response {
  access.write(request, caller, id, (register, _) => {
    register.unseat(person)
    http.empty(204)
  })
}

fn give_up_seat(caller: SignedIn<Text>, request: Request, id: Str) -> Response {
  write_in_turn(request, caller, (state, tx) => {
    access.give_up_seat(edit state, edit tx, id)
    http.empty(204)
  })
}
