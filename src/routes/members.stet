// Signing up, logging in and out, changing a password and closing a login.
import error
import unicode
import server/account
import server/http { Anyone, NoLimit, Request, Response, SignedIn }
import server/members
import server/saved_state { Draft }
import server/verbs { Verbs }
import ../access
import ../state { database, write_in_turn }

pub fn add_routes(edit router: http.Router<Text>) {
  router.write("POST /logout", log_out)
  router.write("POST /logout/everywhere", log_out_everywhere)

  // These hash a password, so they get a longer time limit.
  router.with(members.slow, group => {
    group.write("POST /join", join)
    group.write("POST /login", log_in)
    group.write("POST /me/password", change_password)
    group.write("DELETE /me", leave)
  })
}

// server/members limits these two itself.
fn join(_: Anyone<NoLimit>, request: Request) -> Response {
  members.sign_up_by_name(request, database)
}

fn log_in(_: Anyone<NoLimit>, request: Request) -> Response {
  members.log_in_by_name(request, database)
}

fn log_out(caller: SignedIn<Text>, request: Request) -> Response {
  members.log_out(request, caller, database)
}

// Whoever has a lost phone mustn't be able to hold this off, by queuing changes or by using an
// idempotency key first. So it takes no turn and no key. It saves no register.
fn log_out_everywhere(caller: SignedIn<Text>) {
  database.change(caller, (_, tx) => {
    members.end_sessions(edit tx, caller.id, members.as_self(), database)
  })
}

// The library checks the current password, ends all of the member's sessions and begins a new one.
// It also makes a guesser wait, so this takes no turn, or a guess would hold up everyone's changes.
// A register is saved only to end an invitation, and making that took a turn.
fn change_password(caller: SignedIn<Text>, request: Request) -> Response {
  (current, new) = (account.password_if_sent(request), account.password_in(request, "new_password"))
  check_is_not_name(caller, request)
  members.new_password(request, caller, current, new, database, (Draft { state, tx }, member) => {
    access.end_own_invitations(edit state, tx)
    member.to_response()
  })
}

// The library applies this one of its rules only on joining.
fn check_is_not_name(caller: SignedIn<Text>, request: Request) {
  name = error.found(database.members().get(caller.id)).name

  // A password may have a NUL, which `text_in` refuses. No name has one.
  password = account.text_in(request, "new_password") catch error.Error { status: 400, .. } {
    return
  }

  if folded(password) == folded(name) {
    fail error.bad_request(
      "the password can't be the name that you sign in with",
      code: "bad_password",
    )
  }
}

fn folded(text: Str) -> Text { unicode.fold_full(unicode.nfc(unicode.trim(text))) }

// Ten minutes after logging in, a member has to send their password to do this. It's refused to a
// register's last administrator, who has to hand that over or delete it first.
fn leave(caller: SignedIn<Text>, request: Request) -> Response {
  members.confirm_caller(request, caller, account.password_if_sent(request), database, grace: 600s)
  write_in_turn(request, caller, (state, tx) => {
    access.give_up_every_seat(edit state, edit tx)
    members.remove_account(edit tx, caller.id, members.as_self(), database)
    http.empty(204)
  })
}
