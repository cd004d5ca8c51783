// The routes that work out what a loss would strand.
import error
import format
import json { Json }
import url
import server/http { Request, Response, SignedIn }
import server/verbs { Verbs }
import ../access
import ../circles { Circle }
import ../inventory { Inventory }
import ../printout
import ../recovery { Recovery, Shut, Stranded }
import ../register { Register }
import ../single_points { Summary }
import ../state { database }
import ../words { Key, Note }

pub fn add_routes(edit router: http.Router<Text>) {
  router.read("GET /registers/:id/recovery", show_recovery)
  router.read("GET /registers/:id/recovery.txt", print_recovery)
  router.read("GET /registers/:id/circles", show_circles)

  // This searches once for each entry, which takes a while in a full register.
  router.with(http.Options { cpu: 10s }, group => {
    group.read("GET /registers/:id/single-points", show_single_points)
  })
}

// The library skips a body, and the names that a query's record lacks. So a loss that's sent in a
// body, or as ?loss=phone, would lose nothing.
fn check_nothing_skipped(request: Request, names: [Str]) {
  if request.has_body() {
    fail error.bad_request("A report takes no body.", code: "unexpected_body")
  }

  query = request.target().cut('?').1 else return
  if not url.parse_query(query).all(param => names.has(param.name)) {
    fail error.bad_request("This report has no such parameter.", code: "unknown_parameter")
  }
}

const parameters_of<Q: http.Query>: List<Str> = format.names_of<Q, http.InQuery>()

trait HasLosses { sent_losses(self) -> [Key] }

// Every report that takes losses goes through this, so that none skips one. `report` gets the
// register, the time, and each loss once, in the order that they were first sent.
fn report_on_losses<Q: http.Query + HasLosses, R: Copy + Owned>(
  caller: SignedIn<Text>,
  request: Request,
  id: Str,
  query: Q,
  report: pure fn(Register, Moment, [Key]) -> R fails error.Error,
) -> R {
  check_nothing_skipped(request, parameters_of<Q>)
  (now, lost) = (Clock.now(), Set.of(query.sent_losses()).into_list())
  database.read(request, state => {
    register = access.read_register(state, caller, id)

    // If a misspelled loss were skipped, the answer would say that all is well.
    if not lost.all(key => register.inventory.entries.has(key)) {
      fail error.bad_request("Each loss has to be a recorded entry.", code: "unknown_entry")
    }

    report(register, now, lost)
  })
}

// This reads ?lost=phone&lost=ann&account=email.
data Scenario is http.Query { lost: List<Key> = [], account: Key? }

Scenario is HasLosses {
  fn sent_losses(self) -> [Key] { @lost }
}

// With no account, it's for all of them.
fn recover(inventory: Inventory, now: Moment, lost: [Key], only_for: Key?) -> Recovery {
  account = only_for else return recovery.recover(inventory, now, lost, inventory.accounts())
  inventory.check_is(account, :account)
  recovery.recover(inventory, now, lost, [account])
}

data Step { get: Key, using: List<Key>, note: Note? }

data RecoveryReply is Json {
  lost: List<Key>,
  recoverable: List<Key>,
  stranded: List<Stranded>,
  steps: List<Step>,
  shut_places: List<Shut>,
}

fn show_recovery(
  caller: SignedIn<Text>,
  request: Request,
  id: Str,
  scenario: Scenario,
) -> RecoveryReply {
  report_on_losses(caller, request, id, scenario, (register, now, lost) => {
    found = recover(register.inventory, now, lost, scenario.account)
    RecoveryReply {
      lost,
      recoverable: found.recoverable,
      stranded: found.stranded,
      steps: found.steps.map(step => Step { get: step.gives, using: step.needs, note: step.note }),
      shut_places: found.shut_places,
    }
  })
}

fn print_recovery(
  caller: SignedIn<Text>,
  request: Request,
  id: Str,
  scenario: Scenario,
) -> Response {
  http.text(200, report_on_losses(caller, request, id, scenario, (register, now, lost) => {
    found = recover(register.inventory, now, lost, scenario.account)
    printout.text_of(register, now, lost, scenario.account, found)
  }))
}

data Losses is http.Query { lost: List<Key> = [] }

Losses is HasLosses {
  fn sent_losses(self) -> [Key] { @lost }
}

data CirclesReply is Json { lost: List<Key>, circles: List<Circle> }

fn show_circles(caller: SignedIn<Text>, request: Request, id: Str, losses: Losses) -> CirclesReply {
  report_on_losses(caller, request, id, losses, (register, now, lost) => {
    CirclesReply { lost, circles: circles.find(register.inventory, now, lost) }
  })
}

// The reply is the proved summary as it is, so put any new logic there.
fn show_single_points(caller: SignedIn<Text>, request: Request, id: Str) -> Summary {
  check_nothing_skipped(request, [])
  now = Clock.now()
  database.read(request, state => {
    single_points.summarize(access.read_register(state, caller, id).inventory, now)
  })
}
