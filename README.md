# Could We Get Back In

An HTTP service that records how an organization's accounts unlock one another. It finds circular
recovery arrangements, works out what a lost phone or a departing person would strand, and prints
the steps to get back in. It has no field for a secret, so keep secrets out of names and notes too.

## Running it
Build it with `stet build`, and run `tmp/main`. It listens on 127.0.0.1:8080 and keeps its data in
data/. `HOST`, `PORT` and `DATA` change those. There's no password reset, and the service can be
lost like anything else, so appoint a second administrator and keep a printed plan.

## An example
The email's recovery codes are in the vault, whose own recovery needs the email.

```sh
URL=http://127.0.0.1:8080
TOKEN=$(curl -s $URL/join --json '{"name":"ann","password":"a long password"}' |
  sed 's/.*"token":"\([^"]*\)".*/\1/')
api() { curl -s -H "Authorization: Bearer $TOKEN" "$@"; }
R=$URL/registers/$(api $URL/registers \
  --json '{"name":"Food bank","administrator":{"key":"ann","name":"Ann"}}' | cut -d'"' -f4)

api -X PUT $R/entries/email --json '{"kind":"account","name":"Email"}'
api -X PUT $R/entries/vault --json '{"kind":"account","name":"Vault"}'
api -X PUT $R/accounts/email/combinations/codes --json '{"needs":["vault"]}'
api -X PUT $R/accounts/vault/combinations/reset --json '{"needs":["email"]}'
api $R/circles        # Both are stranded, with no way in.

api -X PUT $R/entries/phone --json '{"kind":"device","name":"Office phone"}'
api -X PUT $R/accounts/email/combinations/sms --json '{"needs":["phone"],"note":"Ask for a text"}'
api -X PUT $R/objects/phone/holders/ann
api -X POST $R/my/holdings/phone/confirmation
api $R/single-points  # Ann, the phone and the email.
api -X PUT $R/withdrawals/old-phone --json '{"entry":"phone","on":"2027-06-01"}'  # It strands both.
api "$R/recovery.txt?lost=phone"
api $R/recovery.txt
```

The last plan has these steps:

    1. Contact Ann.
    2. Get Office phone from Ann (step 1).
    3. Open Email with Office phone (step 2).
       Note: Ask for a text
    4. Open Vault with Email (step 3).

## Routes
Bodies are JSON, and `?` marks an optional field. An error is `{"error": code, "message": text}`.
You choose each key, of up to 40 lower-case letters, digits and hyphens.

| For any member | |
|-|-|
| `POST /join`, `POST /login` | `{name, password}` returns a bearer `token` |
| `POST /logout`, `DELETE /me` | Closing a login takes `{password}`, ten minutes after logging in |
| `POST /registers` | `{name, administrator: {key, name}, confirmation_days?}`, which is 180 by default |
| `GET /registers` | Those in which you have a seat |
| `POST /invitations/accept` | `{code}` gives you a trustee's seat |

The rest are under `/registers/:id`.

| For anyone with a seat | |
|-|-|
| `GET /my/holdings` | What you hold: `unconfirmed`, `confirmed` or `expired` |
| `POST`, `DELETE /my/holdings/:object/confirmation` | Say that you have it, or take that back |
| `DELETE /my/seat` | Leave the register |

| For administrators | |
|-|-|
| `GET`, `PUT`, `DELETE` the register itself | `{name, confirmation_days}` |
| `GET /entries` | All entries and combinations |
| `PUT`, `DELETE /entries/:key` | `{kind, name}`. A kind is `person`, `account`, or an object: `device`, `paper_code` or `memorized` |
| `PUT`, `DELETE /accounts/:account/combinations/:key` | `{needs, note?}`. All of one combination's needs open the account |
| `GET /holdings` | Who holds what, and until when that's confirmed |
| `PUT`, `DELETE /objects/:object/holders/:person` | An object may have several holders, and any one will do |
| `GET /seats` | Who logs in as each person, and the invitations |
| `POST /seats/:person/invitation` | Returns a `code` to hand to that person |
| `PUT /seats/:person/role`, `DELETE /seats/:person` | `{role}` is `administrator` or `trustee` |
| `GET /recovery`, `GET /recovery.txt` | The steps, and what each stranded account lacks. Repeat `?lost=` for each loss, and add `account=` for just one |
| `GET /circles` | Each circle's `accounts`, its `ways_in` and what's `stranded` in it. It takes `?lost=` too |
| `GET /single-points` | What each single loss strands, worst first. Read `already_stranded` too |
| `PUT`, `DELETE /withdrawals/:key` | `{entry, on, holder?}` plans that an entry goes, or that one holder gives it up, and returns the check |
| `GET /withdrawals` | Each one, checked afresh |
| `POST /withdrawals/:key/completion` | `{accept_stranded?}` carries it out, or gets 409 `would_strand` with the `accounts` |

A withdrawal's check lists each account that would be stranded afterward, with the first `cause`
that's enough: `already_stranded`, `this_withdrawal`, `other_withdrawals` planned for that day or
earlier, or `expiring_confirmations` that won't last until that day ends.

A register may have 500 entries, 1,000 combinations of up to 10 needs, 1,000 holdings and 100
planned withdrawals. A member may have seats in 20 registers.

## What's proved, and what's tested
**Proved, for every register,** of the functions that work out the reports:
- Each step in a plan contacts a person, takes an object from a holder whose confirmation hasn't
  expired, or opens an account with one whole recorded combination. It gets nothing that's lost, and
  uses only what earlier steps got.
- An account is called recoverable exactly when such a plan for it exists, and the plan that's
  returned opens it. Accounts that only unlock each other are never recoverable.
- The report of single points of failure tries every entry, and lists for each exactly the other
  accounts that can be recovered with it and not without it.
- Removing an entry never leaves a shortened combination, or a combination, holding or withdrawal
  that refers to it. A register always has an administrator.

**Checked on every call:**
- A withdrawal is carried out only if each account that's left is recoverable, or was named in
  `accept_stranded`. That this check lets no other through is proved.
- A change isn't saved if someone other than an administrator changed more than their own seat and
  confirmations, or if a confirmation isn't from its holder or lasts too long.

**Only tested:** finding circles and the check of a planned withdrawal, both against a plain model;
the reasons given for a stranded account; turning requests into arguments, and reports into JSON and
text; that outsiders and trustees see nothing more than they should; and races, crashes and a
failing disk. test/run.stet fills a register to its limits, where each report took under a second.
