import server/scenarios { day, move_clock }
import ../testing { add_entry, set_up_circle, with_server }

with scenarios

const bo_leaves = `{"entry":"bo","on":"2027-03-03"}`
const phone_returned = `{"entry":"phone","holder":"ann","on":"2027-03-02"}`

test "a withdrawal is checked when it's planned, and again whenever it's listed" {
  with_server(() => {
    (ann, _, register) = set_up_circle()
    planned = "{register}/withdrawals"
    expect ann.put("{planned}/bo", bo_leaves).json_at("stranded") == "[]"
    expect ann.put("{planned}/phone", phone_returned).json_at("stranded") == "[]"
    expect ann.get(planned).json_at("withdrawals.1")
      == `{"key":"bo","entry":"bo","on":"2027-03-03","is_overdue":false,"stranded":[`
        + `{"account":"email","cause":"other_withdrawals"},{"account":"vault","cause":"other_withdrawals"}]}`

    expect ann.delete("{planned}/phone").status() == 204
    expect ann.delete("{planned}/phone").status() == 404
    move_clock(day * 3)
    expect ann.get(planned).json_at("withdrawals")
      == `[{"key":"bo","entry":"bo","on":"2027-03-03","is_overdue":true,"stranded":[]}]`
  })
}

test "a withdrawal is of something recorded, and is dropped along with it" {
  with_server(() => {
    (ann, _, register) = set_up_circle()
    planned = "{register}/withdrawals"
    expect ann.put("{planned}/a", bo_leaves.replace("bo", "cy")).status() == 400
    expect ann.put("{planned}/a", phone_returned.replace("ann", "bo")).status() == 400
    expect ann.put("{planned}/a", bo_leaves).status() == 200
    expect ann.put("{planned}/b", phone_returned).status() == 200

    expect ann.delete("{register}/objects/phone/holders/ann").status() == 204
    expect ann.delete("{register}/entries/bo").status() == 204
    add_entry(ann, register, "bo", "person", "Another Bo")
    expect ann.get(planned).json_at("withdrawals") == "[]"
  })
}
