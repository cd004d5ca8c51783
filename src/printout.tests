import ./inventory { Entry }
import ./recovery
import ./register { Founder }
import ./samples { food_bank, today }

fn printed(inventory: Inventory, lost: [Key]) -> Text {
  empty = Register("Food bank", 180, Founder { key: "ann", name: "Ann" }, "member")
  found = recovery.recover(inventory, today, lost, inventory.accounts())
  text_of(Register { ..empty, inventory }, today, lost, found)
}

test "a plan numbers its steps, and says where each need came from" {
  expect printed(food_bank(), []) == """
    Recovery plan for Food bank
    As of 2027-01-15

    Steps
    1. Contact Ann.
    2. Contact Bo.
    3. Get Office phone from Ann (step 1).
    4. Open Email with Office phone (step 3).
       Note: Ask for a text
    5. Open Bank with Bo (step 2) and Email (step 4).
    6. Open Vault with Email (step 4).

    """
}

test "a plan says why each account is stranded" {
  var inventory = food_bank()
  inventory.put_entry("site", Entry { kind: :account, name: "Website" })
  expect printed(inventory, ["phone", "bank"]) == """
    Recovery plan for Food bank
    As of 2027-01-15
    Without Office phone and Bank

    Steps
    There's no way back in.

    Stranded
    - Vault
      Combination "reset" lacks Email (stranded).
      Combination "kit" lacks Emergency kit (no confirmed holder).
    - Email
      Combination "codes" lacks Vault (stranded).
      Combination "sms" lacks Office phone (lost).
    - Bank is lost.
    - Website has no recorded combination.

    """
}

test "a plan that uses the spare phone doesn't read as if it used the lost one" {
  var inventory = food_bank()
  inventory.put_entry("old-phone", Entry { kind: :device, name: "Office phone" })
  text = printed(inventory, ["old-phone"])
  expect text.contains("Without Office phone [old-phone]\n")
  expect text.contains("3. Get Office phone [phone] from Ann (step 1).\n")
}
