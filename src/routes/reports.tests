import json
import url
import server/scenarios { BodyType, TestClient, day, move_clock }
import ../testing {
  add_entry, add_trustee, record_holder, refusal, send_confirmation, set_need, set_up_circle,
  set_up_example, set_up_office, set_up_trustee, sign_up, with_server,
}

with scenarios

const reports: List<Text> = ["recovery", "recovery.txt", "circles", "single-points"]

test "a recovery lists its steps in order, or says what's missing" {
  with_server(() => {
    (ann, _, register) = set_up_circle()
    expect ann.get("{register}/recovery?lost=ann&account=vault").body
      == `{"lost":["ann"],"recoverable":["vault"],"stranded":[],"steps":[{"get":"bob","using":[]},`
        + `{"get":"kit","using":["bob"]},{"get":"vault","using":["kit"]}],"shut_places":[]}`

    both = ann.get("{register}/recovery?lost=phone&lost=bob")
    expect both.json_at("recoverable") == "[]" and both.json_at("steps") == "[]"
    expect both.json_at("stranded.0")
      == `{"account":"email","is_lost":false,"combinations":[`
        + `{"combination":"vault","missing":[{"key":"vault","reason":"stranded"}]},`
        + `{"combination":"phone","missing":[{"key":"phone","reason":"lost"}]}]}`
  })
}

test "a misspelled loss or account is refused" {
  with_server(() => {
    (ann, _, register) = set_up_circle()
    expect refusal(ann.get("{register}/recovery?lost=fone")) == "400 unknown_entry"
    expect ann.get("{register}/recovery?lost=").status() == 400
    expect ann.get("{register}/recovery?lost=phone,bob").status() == 400
    expect ann.get("{register}/recovery?account=phone").status() == 404
  })
}

test "a loss under a misspelled name is refused" {
  with_server(() => {
    (ann, _, register) = set_up_circle()
    for query in [
      "loss=phone&loss=kit", "lost%5B%5D=phone", "lost=phone&Lost=kit", "lost=phone&kit",
    ] {
      expect ann.get("{register}/recovery?{query}").status() == 400
    }
  })
}

test "whatever is added to a report's query changes its answer, or is refused" (other: Text) {
  with_server(() => {
    (ann, _, register) = set_up_circle()
    for report in reports {
      usual = ann.get("{register}/{report}")
      expect usual.status() == 200
      for name in ["lost", "account", other, "lost" + other] {
        query = url.build_query([url.Param { name, value: "email" }])
        reply = ann.get("{register}/{report}?{query}")
        expect reply.status() == 400 or (reply.status() == 200 and reply.body != usual.body)
      }
    }
  })
}

test "a loss that's sent in a body is refused" {
  with_server(() => {
    (ann, register) = set_up_example()
    for report in reports {
      expect refusal(ann.call("GET", "{register}/{report}", `{"lost":["phone"]}`))
        == "400 unexpected_body"
    }

    path = "{register}/recovery?lost=phone"
    expect refusal(ann.call("GET", path, `{}`)) == "400 unexpected_body"
    expect ann.with_header("content-length", "0").get(path).int_at("stranded.size") == 2
  })
}

test "a report refuses a body, a parameter, a caller, a loss and an account, in that order" {
  with_server(() => {
    (ann, bob, register) = set_up_trustee()
    for (client, expected) in [
      (ann, "400 unknown_entry"),
      (bob, "403 not_administrator"),
      (sign_up("cyd"), "404 not_found"),
    ] {
      for report in reports {
        misspelled = "{register}/{report}?loss=phone"
        expect refusal(client.call("GET", misspelled, `{}`)) == "400 unexpected_body"
        expect refusal(client.get(misspelled)) == "400 unknown_parameter"
      }

      for report in ["recovery", "recovery.txt"] {
        expect refusal(client.get("{register}/{report}?lost=fone&account=phone")) == expected
      }

      expect refusal(client.get("{register}/circles?lost=fone")) == expected
    }
  })
}

test "no report answers a request that has a body, whatever it holds" (other: Text) {
  with_server(() => {
    (ann, register) = set_up_example()
    bodies = [other, " ", "null", "lost=phone"].filter(body => not body.is_empty())
    for report in reports {
      for body in bodies {
        for kind in [BodyType.json, BodyType.form, BodyType.text, BodyType.bytes] {
          expect refusal(ann.call("GET", "{register}/{report}", body, kind))
            == "400 unexpected_body"
        }
      }
    }
  })
}

test "nothing is recoverable once the confirmations have expired" {
  with_server(() => {
    (ann, _, register) = set_up_circle()
    expect ann.get("{register}/recovery").json_at("recoverable") == `["email","vault"]`
    move_clock(day * 10)
    expect ann.get("{register}/recovery").json_at("recoverable") == "[]"
  })
}

test "a recovery can be printed" {
  with_server(() => {
    (ann, _, register) = set_up_circle()
    printed = ann.get("{register}/recovery.txt?lost=phone")
    expect printed.header("content-type").starts_with("text/plain")
    expect printed.body.ends_with("4. Open Email with Vault (step 3).\n")
  })
}

// README.md's example, with a Bank that has no combination. Returns Ann and the register's path.
fn set_up_stranded_bank() -> (TestClient, Text) {
  (ann, register) = set_up_example()
  add_entry(ann, register, "bank", "account", "Bank")
  (ann, register)
}

test "a printed plan for one account says so" {
  with_server(() => {
    (ann, register) = set_up_stranded_bank()
    heading = "Recovery plan for Food bank\nAs of 2027-03-01\n"
    steps = """

      Steps
      1. Contact Ann.
      2. Get Office phone from Ann (step 1).
      3. Open Email with Office phone (step 2).
         Note: Ask for a text
      4. Open Vault with Email (step 3).

      """
    expect ann.get("{register}/recovery.txt").body
      == heading + steps + "\nStranded\n- Bank has no recorded combination.\n"
    expect ann.get("{register}/recovery.txt?account=vault").body
      == heading + "Only for Vault. Other accounts may be stranded.\n" + steps

    add_entry(ann, register, "bank", "account", "Vault")
    expect ann.get("{register}/recovery.txt?account=vault").body.lines()[2]
      == "Only for Vault [vault]. Other accounts may be stranded."
  })
}

test "a loss that's sent twice is given once" {
  with_server(() => {
    (ann, register) = set_up_stranded_bank()
    losses = "lost=phone&lost=ann&lost=phone"
    expect ann.get("{register}/recovery.txt?lost=ann&lost=ann").body.lines()[2] == "Without Ann"
    expect ann.get("{register}/recovery.txt?account=vault&{losses}").body.lines()[3]
      == "Without Office phone and Ann"
    for report in ["recovery", "circles"] {
      expect ann.get("{register}/{report}?{losses}").json_at("lost") == `["phone","ann"]`
    }
  })
}

test "a phone that's named as the plan calls another is told apart from it" {
  with_server(() => {
    (ann, register) = set_up_example()
    add_entry(ann, register, "phone", "device", "Phone [old]")
    for key in ["old", "spare"] { add_entry(ann, register, key, "device", "Phone") }
    plan = ann.get("{register}/recovery.txt?lost=old").body
    expect plan.contains("\nWithout Phone [old]\n")
    expect plan.contains("\n2. Get Phone [old] [phone] from Ann (step 1).\n")
    expect plan.contains("\n3. Open Email with Phone [old] [phone] (step 2).\n")
  })
}

table Asked | title: Str {
  ann       | "Ann"
  phone     | "Office phone"
  vault     | "Vault"
  bank      | "Bank"
}

test "whatever was asked, a reader can tell it from the heading, and from a reply's losses" (
  sent: List<Asked>,
) {
  with_server(() => {
    (ann, register) = set_up_stranded_bank()
    query = sent.map(loss => "lost={loss.name}").join("&")
    lost = Asked.all.filter(entry => sent.has(entry)).sorted_by(entry => sent.find(entry) else 0)
    for report in ["recovery", "circles"] {
      expect ann.get("{register}/{report}?{query}").json_at("lost")
        == json.encode(lost.map(loss => Text(loss.name)))
    }

    for account in [none, some(Asked.vault), some(Asked.bank)] {
      var expected = List<Text>()
      if account is some(only) {
        expected.push("Only for {only.title}. Other accounts may be stranded.")
      }

      if not lost.is_empty() {
        expected.push("Without " + lost.map(loss => loss.title).join(", "))
      }

      plan = ann.get("{register}/recovery.txt?account={account?.name else ""}&{query}").body
      heading = plan.cut_text("\n\n").0.replace(" and ", ", ")
      expect heading.lines()[2..].join("\n") == expected.join("\n")
    }
  })
}

test "a confirmed holder who is lost isn't called unconfirmed" {
  with_server(() => {
    (ann, register) = set_up_example()
    expect ann.get("{register}/recovery.txt?lost=ann").body
      .contains(`Combination "sms" lacks Office phone (confirmed holder lost).`)
    expect ann.get("{register}/recovery?lost=ann").json_at("stranded.0.combinations")
      == `[{"combination":"codes","missing":[{"key":"vault","reason":"stranded"}]},`
        + `{"combination":"sms","missing":[{"key":"phone","reason":"holder_lost"}]}]`
  })
}

// Why the example's email lacks the phone.
fn phone_reason(admin: TestClient, register: Str, query: Str) -> Text {
  admin.get("{register}/recovery{query}").text_at("stranded.0.combinations.1.missing.0.reason")
}

test "an object that's lost with its holder is called lost" {
  with_server(() => {
    (ann, register) = set_up_example()
    expect phone_reason(ann, register, "?lost=ann&lost=phone") == "lost"
  })
}

test "an unconfirmed object isn't held, whether or not its holder is lost" {
  with_server(() => {
    (ann, register) = set_up_example()
    expect ann.delete("{register}/my/holdings/phone/confirmation").status() == 204
    for query in ["", "?lost=ann"] {
      expect phone_reason(ann, register, query) == "not_held"
      expect ann.get("{register}/recovery.txt{query}").body
        .contains(`Combination "sms" lacks Office phone (no confirmed holder).`)
    }
  })
}

test "a second holder helps only once they've confirmed" {
  with_server(() => {
    (ann, register) = set_up_example()
    bob = add_trustee(ann, register, "bob")
    record_holder(ann, register, "phone", "bob")
    expect phone_reason(ann, register, "?lost=ann") == "holder_lost"

    expect send_confirmation(bob, register, "phone").status() == 200
    expect ann.get("{register}/recovery?lost=ann").json_at("stranded") == "[]"
    expect phone_reason(ann, register, "?lost=ann&lost=bob") == "holder_lost"
  })
}

test "a person who has given up their seat still opens an account" {
  with_server(() => {
    (ann, bob, register) = set_up_trustee()
    set_need(ann, "{register}/accounts/vault/combinations/branch", "bob")
    expect bob.delete("{register}/my/seat").status() == 204
    expect ann.get("{register}/recovery.txt?lost=phone").body.ends_with("""
      Steps
      1. Contact Bob.
      2. Open Vault with Bob (step 1).
      3. Open Email with Vault (step 2).

      """)
  })
}

test "a circle is listed, with what a loss would strand in it" {
  with_server(() => {
    (ann, _, register) = set_up_circle()
    expect ann.get("{register}/circles").json_at("circles.0.accounts") == `["email","vault"]`
    expect ann.get("{register}/circles?lost=ann").json_at("circles.0.stranded") == "[]"
    expect ann.get("{register}/circles?lost=ann&lost=kit").int_at("circles.0.stranded.size") == 2
    expect ann.get("{register}/circles?lost=fone").status() == 400
  })
}

test "single points of failure appear when a trustee's confirmation expires" {
  with_server(() => {
    (ann, _, register) = set_up_circle()
    expect ann.get("{register}/single-points").json_at("single_points") == "[]"

    move_clock(day * 5)
    expect send_confirmation(ann, register, "phone").status() == 200
    move_clock(day * 5)
    report = ann.get("{register}/single-points")
    expect report.json_at("single_points")
      == `[{"lost":"ann","kind":"person","strands":["email","vault"]},`
        + `{"lost":"phone","kind":"device","strands":["email","vault"]},`
        + `{"lost":"email","kind":"account","strands":["vault"]}]`
    expect report.json_at("strand_nothing_more") == `["bob","kit","vault"]`
    expect report.json_at("already_stranded") == "[]"
    expect report.int_at("ignored_holdings.size") == 1
    expect report.text_at("ignored_holdings.0.object") == "kit"
  })
}

test "a plan opens each place before it takes anything from it" {
  with_server(() => {
    (ann, register) = set_up_office()
    plan = ann.get("{register}/recovery?lost=phone")
    expect plan.json_at("recoverable") == `["email","vault"]` and plan.int_at("steps.size") == 7
    expect plan.json_at("steps.3") == `{"get":"safe","using":["number","office"]}`
    expect plan.json_at("steps.4") == `{"get":"sheet","using":["ann","safe"]}`
    expect ann.get("{register}/recovery.txt?lost=phone").body.ends_with("""
      Steps
      1. Contact Ann.
      2. Get Safe number from Ann (step 1).
      3. Open Office with Ann (step 1).
      4. Open Safe with Safe number (step 2), in Office (step 3).
      5. Get Code sheet from Ann (step 1), in Safe (step 4).
      6. Open Email with Code sheet (step 5).
      7. Open Vault with Email (step 6).

      """)
  })
}

// What the email's combination `paper` lacks.
fn lacked_sheet(admin: TestClient, register: Str, query: Str) -> Text {
  admin.get("{register}/recovery{query}").json_at("stranded.0.combinations.2.missing.0")
}

test "one fire takes both ways in, so the office is a single point of failure" {
  with_server(() => {
    (ann, register) = set_up_office()
    report = ann.get("{register}/single-points")
    expect report.json_at("single_points")
      == `[{"lost":"ann","kind":"person","strands":["email","vault"]},`
        + `{"lost":"office","kind":"place","strands":["email","vault"]},`
        + `{"lost":"email","kind":"account","strands":["vault"]}]`
    expect report.json_at("strand_nothing_more") == `["vault","phone","number","sheet","safe"]`

    for query in ["?lost=office", "?lost=office&lost=safe&lost=ann"] {
      expect lacked_sheet(ann, register, query)
        == `{"key":"sheet","reason":"place_lost","place":"office"}`
      expect ann.get("{register}/recovery.txt{query}").body
        .contains(`Combination "paper" lacks Code sheet (Office is lost).`)
    }

    expect lacked_sheet(ann, register, "?lost=ann") == `{"key":"sheet","reason":"holder_lost"}`
  })
}

test "a shut safe keeps its sheet out of reach" {
  with_server(() => {
    (ann, register) = set_up_office()
    query = "?lost=phone&lost=number"
    expect ann.get("{register}/recovery{query}").int_at("stranded.size") == 2
    expect lacked_sheet(ann, register, query)
      == `{"key":"sheet","reason":"place_shut","place":"safe"}`
    expect ann.get("{register}/recovery.txt{query}").body
      .contains(`Combination "paper" lacks Code sheet (Safe is shut).`)
  })
}

test "a safe doesn't open with what's in it, or with no combination" {
  with_server(() => {
    (ann, register) = set_up_office()
    (dial, plan) = ("{register}/places/safe/combinations/dial", "{register}/recovery?lost=phone")
    set_need(ann, dial, "sheet")
    expect ann.get(plan).int_at("stranded.size") == 2
    expect ann.delete(dial).status() == 204
    expect ann.get(plan).int_at("stranded.size") == 2
    expect ann.delete("{register}/entries/sheet/place").status() == 204
    expect ann.get(plan).json_at("stranded") == "[]"
  })
}

test "a shut place is listed with what it lacks, whichever account is asked about" {
  with_server(() => {
    (ann, register) = set_up_office()
    for query in ["?lost=phone&lost=number", "?lost=number&account=vault"] {
      expect ann.get("{register}/recovery{query}").json_at("shut_places")
        == `[{"place":"safe","combinations":[`
          + `{"combination":"dial","missing":[{"key":"number","reason":"lost"}]}]}]`
      expect ann.get("{register}/recovery.txt{query}").body
        .ends_with(".\n\nShut\n- Safe\n  Combination \"dial\" lacks Safe number (lost).\n")
    }

    expect ann.delete("{register}/places/safe/combinations/dial").status() == 204
    expect ann.get("{register}/recovery.txt").body
      .ends_with("\nShut\n- Safe has no recorded combination.\n")
  })
}

test "a place is shut by its own combinations, whether or not it or one around it is lost" {
  with_server(() => {
    (ann, register) = set_up_office()
    expect ann.get("{register}/recovery?lost=office").json_at("shut_places") == "[]"
    expect not ann.get("{register}/recovery.txt?lost=office").body.contains("Shut")
    for query in ["?lost=ann", "?lost=office&lost=safe&lost=ann"] {
      plan = ann.get("{register}/recovery{query}")
      expect [0, 1].map(at => plan.text_at("shut_places.{at}.place")) == ["office", "safe"]
    }
  })
}

test "a circle runs through a safe whose number is in the vault" {
  with_server(() => {
    (ann, register) = set_up_office()
    set_need(ann, "{register}/places/safe/combinations/dial", "vault")
    expect ann.get("{register}/circles?lost=phone").json_at("circles")
      == `[{"accounts":["email","vault"],"through":["safe","sheet"],`
        + `"ways_in":[{"account":"email","combination":"sms"}],"stranded":["email","vault"]}]`

    set_need(ann, "{register}/places/safe/combinations/spare", "number")
    report = ann.get("{register}/circles?lost=phone")
    expect report.json_at("circles.0.ways_in")
      == `[{"account":"email","combination":"sms"},{"place":"safe","combination":"spare"}]`
    expect report.json_at("circles.0.stranded") == "[]"
  })
}

test "a safe that holds its own number is a circle with no accounts" {
  with_server(() => {
    (ann, register) = set_up_office()
    set_need(ann, "{register}/places/safe/combinations/dial", "sheet")
    report = ann.get("{register}/circles")
    expect report.int_at("circles.size") == 2 and report.json_at("circles.0.through") == "[]"
    expect report.json_at("circles.1")
      == `{"accounts":[],"through":["safe","sheet"],"ways_in":[],"stranded":[]}`
  })
}
