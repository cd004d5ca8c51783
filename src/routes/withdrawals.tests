import tasks
import server/scenarios { day, move_clock, power_loss, start }
import ../testing {
  add_entry, confirmations, set_up_circle, set_up_office, whereabouts, with_server,
}

with scenarios

const bo_leaves = `{"entry":"bo","on":"2027-03-03"}`
const phone_returned = `{"entry":"phone","holder":"ann","on":"2027-03-02"}`

test "a withdrawal is checked when it's planned, and again whenever it's listed" {
  with_server(() => {
    (ann, _, register) = set_up_circle()
    planned = "{register}/withdrawals"
    expect ann.put("{planned}/bo", bo_leaves).json_at("stranded") == "[]"
    expect ann.put("{planned}/phone", phone_returned).json_at("stranded") == "[]"
    expect ann.get(planned).json_at("withdrawals.1")
      == `{"key":"bo","entry":"bo","on":"2027-03-03","is_overdue":false,"stranded":[`
        + `{"account":"email","cause":"other_withdrawals"},{"account":"vault","cause":"other_withdrawals"}]}`

    expect ann.delete("{planned}/phone").status() == 204
    expect ann.delete("{planned}/phone").status() == 404
    move_clock(day * 3)
    expect ann.get(planned).json_at("withdrawals")
      == `[{"key":"bo","entry":"bo","on":"2027-03-03","is_overdue":true,"stranded":[]}]`
  })
}

test "a withdrawal is of something recorded, and is dropped along with it" {
  with_server(() => {
    (ann, _, register) = set_up_circle()
    planned = "{register}/withdrawals"
    expect ann.put("{planned}/a", bo_leaves.replace("bo", "cy")).status() == 400
    expect ann.put("{planned}/a", phone_returned.replace("ann", "bo")).status() == 400
    expect ann.put("{planned}/a", bo_leaves).status() == 200
    expect ann.put("{planned}/b", phone_returned).status() == 200

    expect ann.delete("{register}/objects/phone/holders/ann").status() == 204
    expect ann.delete("{register}/entries/bo").status() == 204
    add_entry(ann, register, "bo", "person", "Another Bo")
    expect ann.get(planned).json_at("withdrawals") == "[]"
  })
}

test "a safe withdrawal is carried out, and the person who leaves loses their seat" {
  with_server(() => {
    (ann, bo, register) = set_up_circle()
    expect ann.put("{register}/withdrawals/bo", bo_leaves).status() == 200
    expect ann.post("{register}/withdrawals/bo/completion", `{}`).status() == 204
    expect ann.post("{register}/withdrawals/bo/completion", `{}`).status() == 404
    expect bo.get("{register}/my/holdings").status() == 404
    expect ann.get("{register}/holdings").int_at("holdings.size") == 1
  })
}

test "a withdrawal that has become unsafe is refused until each stranded account is named" {
  with_server(() => {
    (ann, bo, register) = set_up_circle()
    expect ann.put("{register}/withdrawals/phone", phone_returned).json_at("stranded") == "[]"
    expect bo.delete("{register}/my/holdings/kit/confirmation").status() == 204

    completion = "{register}/withdrawals/phone/completion"
    refused = ann.post(completion, `{"accept_stranded":["email"]}`)
    expect refused.status() == 409 and refused.json_at("accounts") == `["vault"]`
    expect ann.get("{register}/recovery").json_at("stranded") == "[]"

    expect ann.post(completion, `{"accept_stranded":["email","vault"]}`).status() == 204
    expect ann.get("{register}/recovery").json_at("recoverable") == "[]"
    expect ann.get("{register}/recovery").int_at("stranded.size") == 2  // Both are still recorded.
    expect ann.get("{register}/entries").text_at("entries.2.key") == "phone"
  })
}

test "of two withdrawals at once that are only safe apart, one is refused" {
  with_server(() => {
    (ann, _, register) = set_up_circle()
    expect ann.put("{register}/withdrawals/0", bo_leaves).status() == 200
    expect ann.put("{register}/withdrawals/1", phone_returned).status() == 200
    statuses = simulate(
      only: [],
      () => tasks.map_index(
        2,
        i => ann.post("{register}/withdrawals/{i}/completion", `{}`).status(),
      ),
    )
    expect statuses.sorted() == [204, 409]
    expect ann.get("{register}/recovery").json_at("stranded") == "[]"
  })
}

test "the last administrator has to hand over before she leaves" {
  with_server(() => {
    (ann, bo, register) = set_up_circle()
    expect ann.put("{register}/withdrawals/ann", bo_leaves.replace("bo", "ann")).status() == 200
    completion = "{register}/withdrawals/ann/completion"
    expect ann.post(completion, `{}`).text_at("error") == "last_administrator"
    expect ann.put("{register}/seats/bo/role", `{"role":"administrator"}`).status() == 204
    expect ann.post(completion, `{}`).status() == 204
    expect ann.get(register).status() == 404 and bo.get(register).status() == 200
  })
}

test "withdrawing a place strands what its contents opened, until one of them is confirmed again" {
  with_server(() => {
    (ann, register) = set_up_office()
    planned = "{register}/withdrawals/move"
    expect ann.put(planned, `{"entry":"office","on":"2027-03-01"}`).json_at("stranded")
      == `[{"account":"email","cause":"this_withdrawal"},{"account":"vault","cause":"this_withdrawal"}]`

    refused = ann.post("{planned}/completion", `{}`)
    expect refused.status() == 409 and refused.text_at("error") == "would_strand"
    expect confirmations(ann, register)
      == ["phone confirmed", "number confirmed", "sheet confirmed"]

    expect ann.post("{planned}/completion", `{"accept_stranded":["email","vault"]}`).status() == 204
    expect whereabouts(ann, register) == ["sheet in safe"]
    expect confirmations(ann, register)
      == ["phone unconfirmed", "number confirmed", "sheet unconfirmed"]

    expect ann.post("{register}/my/holdings/sheet/confirmation", "").status() == 200
    if each(false, true) {
      power_loss()
      start([])
    }

    expect ann.get("{register}/recovery").json_at("recoverable") == `["email","vault"]`
    expect whereabouts(ann, register) == ["sheet in safe"]
  })
}
