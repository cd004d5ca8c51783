// The routes that work out what a loss would strand.
import error
import json { Json }
import url
import server/http { Request, Response, SignedIn }
import server/verbs { Verbs }
import ../access
import ../circles { Circle }
import ../inventory { Inventory }
import ../printout
import ../recovery { Recovery, Shut, Stranded }
import ../single_points { Summary }
import ../state { database }
import ../words { Key, Note }

pub fn add_routes(edit router: http.Router<Text>) {
  router.read("GET /registers/:id/recovery", show_recovery)
  router.read("GET /registers/:id/recovery.txt", print_recovery)
  router.read("GET /registers/:id/circles", show_circles)

  // This searches once for each entry, which takes a while in a full register.
  router.with(http.Options { cpu: 10s }, group => {
    group.read("GET /registers/:id/single-points", show_single_points)
  })
}

// If a misspelled loss were skipped, the answer would say that all is well.
fn check_losses(inventory: Inventory, lost: [Key]) {
  if not lost.all(key => inventory.entries.has(key)) {
    fail error.bad_request("Each loss has to be a recorded entry.", code: "unknown_entry")
  }
}

// The losses as a reply gives them, in the order that they were first sent.
fn each_once(lost: [Key]) -> List<Key> { Set.of(lost).keys() }

// The library skips a body, and the names that a query's record lacks. So a loss that's sent in a
// body, or as ?loss=phone, would lose nothing.
fn check_nothing_skipped(request: Request, names: [Str]) {
  if request.has_body() {
    fail error.bad_request("A report takes no body.", code: "unexpected_body")
  }

  query = request.target().cut('?').1 else return
  if not url.parse_query(query).all(param => names.has(param.name)) {
    fail error.bad_request("This report has no such parameter.", code: "unknown_parameter")
  }
}

// This reads ?lost=phone&lost=ann&account=email. With no account, it's about all of them.
data Scenario is http.Query { lost: List<Key> = [], account: Key? }

fn Scenario.recover(self, inventory: Inventory, now: Moment) -> Recovery {
  check_losses(inventory, @lost)
  account = @account else return recovery.recover(inventory, now, @lost, inventory.accounts())
  inventory.check_is(account, :account)
  recovery.recover(inventory, now, @lost, [account])
}

data Step { get: Key, using: List<Key>, note: Note? }

data RecoveryReply is Json {
  lost: List<Key>,
  recoverable: List<Key>,
  stranded: List<Stranded>,
  steps: List<Step>,
  shut_places: List<Shut>,
}

fn show_recovery(
  caller: SignedIn<Text>,
  request: Request,
  id: Str,
  scenario: Scenario,
) -> RecoveryReply {
  check_nothing_skipped(request, ["lost", "account"])
  now = Clock.now()
  database.read(request, state => {
    found = scenario.recover(access.read_register(state, caller, id).inventory, now)
    RecoveryReply {
      lost: each_once(scenario.lost),
      recoverable: found.recoverable,
      stranded: found.stranded,
      steps: found.steps.map(step => Step { get: step.gives, using: step.needs, note: step.note }),
      shut_places: found.shut_places,
    }
  })
}

fn print_recovery(
  caller: SignedIn<Text>,
  request: Request,
  id: Str,
  scenario: Scenario,
) -> Response {
  check_nothing_skipped(request, ["lost", "account"])
  now = Clock.now()
  http.text(200, database.read(request, state => {
    register = access.read_register(state, caller, id)
    found = scenario.recover(register.inventory, now)
    printout.text_of(register, now, each_once(scenario.lost), scenario.account, found)
  }))
}

data Losses is http.Query { lost: List<Key> = [] }
data CirclesReply is Json { lost: List<Key>, circles: List<Circle> }

fn show_circles(caller: SignedIn<Text>, request: Request, id: Str, losses: Losses) -> CirclesReply {
  check_nothing_skipped(request, ["lost"])
  now = Clock.now()
  database.read(request, state => {
    inventory = access.read_register(state, caller, id).inventory
    check_losses(inventory, losses.lost)
    CirclesReply {
      lost: each_once(losses.lost),
      circles: circles.find(inventory, now, losses.lost),
    }
  })
}

// The reply is the proved summary as it is, so put any new logic there.
fn show_single_points(caller: SignedIn<Text>, request: Request, id: Str) -> Summary {
  check_nothing_skipped(request, [])
  now = Clock.now()
  database.read(request, state => {
    single_points.summarize(access.read_register(state, caller, id).inventory, now)
  })
}
