// The routes for planned withdrawals.
import json { Json }
import time { Date }
import server/http { Request, Response, SignedIn }
import server/verbs { Verbs }
import ../access
import ../inventory { Inventory, Withdrawal, bad_successor }
import ../state { database }
import ../withdrawals { Risk, WouldStrand }
import ../words { Key }

pub fn add_routes(edit router: http.Router<Text>) {
  router.write("PUT /registers/:id/withdrawals/:key", plan)
  router.write("DELETE /registers/:id/withdrawals/:key", cancel)
  router.write("POST /registers/:id/withdrawals/:key/completion", complete)

  // This checks each withdrawal afresh, which takes a while in a full register.
  router.with(
    http.Options { cpu: 10s },
    group => group.read("GET /registers/:id/withdrawals", list),
  )
}

data Checked is Json {
  key: Key,
  entry: Key,
  holder: Key?,
  successor: Key?,
  on: Date,
  is_overdue: Bool,
  stranded: List<Risk>,
}

fn checked(inventory: Inventory, key: Key, withdrawal: Withdrawal, now: Moment) -> Checked {
  Withdrawal { entry, holder, on, successor } = withdrawal
  stranded = withdrawals.risks(inventory, withdrawal, now)
  Checked { key, entry, holder, successor, on, is_overdue: on < time.date(now), stranded }
}

data WithdrawalsReply is Json { withdrawals: List<Checked> }

fn list(caller: SignedIn<Text>, request: Request, id: Str) -> WithdrawalsReply {
  now = Clock.now()
  database.read(request, state => {
    inventory = access.read_register(state, caller, id).inventory
    all = inventory.withdrawals.map((key, withdrawal) => checked(inventory, key, withdrawal, now))
    WithdrawalsReply { withdrawals: all.sorted_by(each => each.on) }
  })
}

// `successor` is any text, so that one that isn't a key gets `bad_successor`, after other refusals.
data NewWithdrawal is Json { entry: Key, holder: Key?, on: Date, successor: Text? }

fn plan(
  caller: SignedIn<Text>,
  request: Request,
  id: Str,
  key: Key,
  new: NewWithdrawal,
) -> Response {
  access.write(request, caller, id, (register, tx) => {
    // These refusals come first, even if the successor can't be read.
    register.inventory.check_can_plan(key, new.entry, new.holder)
    successor = new.successor.map(text => Key.of(text) else fail bad_successor())

    withdrawal = Withdrawal { entry: new.entry, holder: new.holder, on: new.on, successor }
    register.inventory.plan_withdrawal(key, withdrawal)
    http.json_of(200, checked(register.inventory, key, withdrawal, tx.now))
  })
}

fn cancel(caller: SignedIn<Text>, request: Request, id: Str, key: Key) -> Response {
  access.write(request, caller, id, (register, _) => {
    register.inventory.cancel_withdrawal(key)
    http.empty(204)
  })
}

data Completion is Json { accept_stranded: List<Key> = [] }
data Refusal is Json { error: Text, message: Text, accounts: List<Key> }

fn complete(
  caller: SignedIn<Text>,
  request: Request,
  id: Str,
  key: Key,
  completion: Completion,
) -> Response {
  access.write(request, caller, id, (register, tx) => {
    withdrawals.carry_out(
      edit register,
      key,
      completion.accept_stranded,
      tx.now,
    ) catch WouldStrand(e) {
      message = "Give these accounts another way in, or list them in accept_stranded."
      return http.json(409, json.encode(Refusal {
        error: "would_strand",
        message,
        accounts: e.accounts,
      }))
    }

    http.empty(204)
  })
}
