// Signing up, logging in and out, and closing a login.
import server/account
import server/http { Anyone, NoLimit, Request, Response, SignedIn }
import server/members
import server/verbs { Verbs }
import ../access
import ../state { database, write_in_turn }

pub fn add_routes(edit router: http.Router<Text>) {
  router.write("POST /logout", log_out)

  // These hash a password, so they get a longer time limit.
  router.with(members.slow, group => {
    group.write("POST /join", join)
    group.write("POST /login", log_in)
    group.write("DELETE /me", leave)
  })
}

// server/members limits these two itself.
fn join(_: Anyone<NoLimit>, request: Request) -> Response {
  members.sign_up_by_name(request, database)
}

fn log_in(_: Anyone<NoLimit>, request: Request) -> Response {
  members.log_in_by_name(request, database)
}

fn log_out(caller: SignedIn<Text>, request: Request) -> Response {
  members.log_out(request, caller, database)
}

// Ten minutes after logging in, a member has to send their password to do this. It's refused to a
// register's last administrator, who has to hand that over or delete it first.
fn leave(caller: SignedIn<Text>, request: Request) -> Response {
  members.confirm_caller(request, caller, account.password_if_sent(request), database, grace: 600s)
  write_in_turn(request, caller, (state, tx) => {
    access.give_up_every_seat(edit state, edit tx)
    members.remove_account(edit tx, caller.id, members.as_self(), database)
    http.empty(204)
  })
}
