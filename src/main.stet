// Could We Get Back In: a register of how an organization's accounts unlock one another.
//
// What must never happen, and what stops it. Check every change against these. Each number is that
// of a rule in NOTES.md.
//  1. Accounts that only unlock each other count as recoverable.
//     `recovery.accounts_that_only_unlock_each_other_are_stranded` proves that they don't.
//  2. A plan uses what isn't at hand, or takes from a place that it hasn't opened. See the claims
//     of `recovery.recover` and `place_rules.no_plan_takes_from_an_unopened_place`.
//  3. A way back in is missed. The claims of `reach.explore` and `recovery.recover` rule that out.
//  4. A report of single points of failure skips an entry. See the claims in single_points.stet.
//  5. An object counts without its holder's current confirmation. `ways.ways_at` claims that it
//     doesn't. `State.rules` refuses a confirmation from anyone else, or that outlasts its seat,
//     and it's proved that no route tries either.
//  6. A withdrawal strands an account that wasn't named. `withdrawals.carry_out` refuses that.
//  7. Someone sees or changes what isn't theirs. Only access.stet can open a register for a route,
//     and privacy.stet proves that a trustee's reply doesn't depend on what's hidden from them.
//     `State.rules` refuses the change, and it's proved that no route tries it.
//  8. A withdrawal or a deletion takes out more than it's for, or an object stays confirmed after a
//     place around it has gone. See the claims of `withdrawals.carry_out`, `Register.remove_entry`
//     and `Inventory.remove_entry`.
//  9. A token or an unused invitation outlasts its member's password, or a new password changes
//     more than that. `members.new_password` ends the tokens, and `access.end_own_invitations`
//     runs in the same change, and claims to leave the rest alone.
//     A token outlasts logging out everywhere, or a guesser delays that. `log_out_everywhere` in
//     routes/members.stet checks no password and waits for no turn.
// 10. A reason that's given for a stranded account isn't true. `recovery.recover` claims that each
//     meets `Missing.is_true` in reasons.stet.
// 11. Giving something its first place makes a stranded account recoverable.
//     `place_rules.a_first_place_recovers_nothing_more` proves that it doesn't.
// 12. A place is inside itself. `Inventory.set_place` refuses that, and it's proved that every
//     route keeps `Register.is_valid`.
// 13. A successor isn't a recorded person, or a handover loses a holding or changes someone else's.
//     A claim of `Inventory` and `withdrawals.a_handover_loses_nothing` rule those out.
// 14. A token alone makes an administrator or deletes a register. `access.with_password` refuses
//     that, and the claims below leave no other way to do either.
// 15. A report skips a loss that it was asked about. `report_on_losses` and `check_nothing_skipped`
//     in routes/reports.stet refuse what it can't use.
// 16. A printed plan calls two entries the same thing. Each name in it comes from `labels_of` in
//     printout.stet.
//
// Two more things could fill the disk, which NOTES.md covers under "Saving changes".
// - Changes overlap. Each waits its turn in `state.write_in_turn`, but for a new password, which
//   saves a register at most once for each invitation, and logging out.
// - Old copies of a large register pile up. `disk.keep_small` has them dropped, whichever route
//   saved them.

import cores
import settings
import system
import server/auth
import server/config
import server/http
import server/members
import server/private_rows
import server/saved_state
import server/slots
import ./access
import ./disk
import ./inventory { Inventory }
import ./place_rules
import ./privacy
import ./register { Register }
import ./roster { Roster }
import ./routes/entries
import ./routes/holdings
import ./routes/members as member_routes
import ./routes/registers
import ./routes/reports
import ./routes/seats
import ./routes/withdrawals as withdrawal_routes
import ./state { database }
import ./withdrawals

// Only these may look inside a saved register.
claim never uses private_rows.read_as except [
  access.seated,
  access.accept_invitation,
  state.State.rules,
]

// Making an administrator or deleting a register takes a password in that same request, however new
// the token is.
claim before Roster.set_role(_, _, role) inside seats.set_role {
  role is :trustee or members.confirm_caller(grace: 0s) returned _
}

claim before access.delete_register(_, _, _) inside registers.delete {
  members.confirm_caller(grace: 0s) returned _
}

// A new roster has an administrator too, so only a new register gets one.
claim never uses Roster.new except [registers.create]

// No route can carry out a withdrawal without its check.
claim never uses Register.withdraw except [withdrawals.carry_out]
claim never uses Inventory.withdraw except [withdrawals.carry_out, withdrawals.risks]

// Changes to registers take turns, or they could fill the disk. A new password's is left out.
claim before saved_state.Database.write(_, _, _, _) inside slots.run_when_free { true }

fn add_routes(edit router: http.Router<Text>) {
  member_routes.add_routes(edit router)
  registers.add_routes(edit router)
  entries.add_routes(edit router)
  seats.add_routes(edit router)
  holdings.add_routes(edit router)
  reports.add_routes(edit router)
  withdrawal_routes.add_routes(edit router)
  router.health("/healthz", () => true)
  router.background(disk.keep_small)
}

fn sign_in(request: http.SignInRequest) -> auth.SignIn<Text> {
  members.identify_caller(request, database.members())
}

// HOSTS lists the names that the server answers to, and DATA is the folder for its data.
fn main() {
  system.private_file_modes()  // so that this machine's other users can't read what it saves
  host = settings.host("HOST") else "127.0.0.1"
  port = settings.port("PORT") else 8080

  http_config = http.Config {
    max_body: 65_536,
    logged_params: ["id"],  // The log shows which register each write was for.
  }

  // Check the settings first, since opening the data may upgrade it, and that can't be undone.
  http_config.validate(host)
  with saved_state.Store = database.open() {
    // Up to four cores serve requests. They share what's provided above, and each has its own
    // copy of anything that's created inside this call.
    cores.each(config.core_count(port), _ => {
      http.serve(
        host,
        port,
        http_config,
        sign_in,
        http.coded_errors,
        add_routes,
        store: database.upkeep(),
      )
    })
  }
}
