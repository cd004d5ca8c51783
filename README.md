# Could We Get Back In

This HTTP service records how an organization's accounts unlock one another. It finds circular
recovery arrangements, works out which accounts a lost phone, an office fire or a departing person
would lock you out of, and prints the steps to get back in. It has no field for a secret, so keep
secrets out of names and notes too.

## The words that it uses
- A *register* is one organization's record. Each *entry* in it is a person, an account, a place or
  an *object*, which is a device, a paper code or something memorized.
- A *combination* is a set of entries that together open an account, such as a password and a phone.
  Those are its *needs*. An account may have several combinations, and any one of them will do.
- A *holding* records that a person, its *holder*, has an object. It counts only after they have
  *confirmed* that they do, and only until that confirmation expires.
- An account is *stranded* if no series of steps opens it. Otherwise it's *recoverable*.
- A *circle* is a group of entries whose recovery leads back to themselves.
- A *member* is anyone who has a login. A *seat* lets a member act as one of a register's people,
  either as an *administrator*, who keeps the register, or as a *trustee*, who sees and confirms
  only what they hold.

## An example
Build the service and start it. It listens on 127.0.0.1:8080 and keeps its data in data/. The
environment variables `HOST`, `PORT` and `DATA` change those.

```sh
stet build
tmp/main
```

Run the rest in another terminal, with curl 7.82 or later. First Ann joins, and makes a register. Her
name can be taken only once, so use an empty data folder each time you try this.

```sh
URL=http://127.0.0.1:8080
TOKEN=$(curl -s $URL/join --json '{"name":"ann","password":"a long password"}' |
  sed 's/.*"token":"\([^"]*\)".*/\1/')
api() { curl -s -H "Authorization: Bearer $TOKEN" "$@" | awk '{ print }'; }
R=$URL/registers/$(api $URL/registers \
  --json '{"name":"Food bank","administrator":{"key":"ann","name":"Ann"}}' | cut -d'"' -f4)
```

The email's recovery codes are in the vault, whose own recovery needs the email. The last request
here reports that as a circle with no way in, so both accounts are stranded.

```sh
api -X PUT $R/entries/email --json '{"kind":"account","name":"Email"}'
api -X PUT $R/entries/vault --json '{"kind":"account","name":"Vault"}'
api -X PUT $R/accounts/email/combinations/codes --json '{"needs":["vault"]}'
api -X PUT $R/accounts/vault/combinations/reset --json '{"needs":["email"]}'
api $R/circles
```

The office phone also opens the email. Ann records that, confirms that she has the phone, and asks
for a recovery plan.

```sh
api -X PUT $R/entries/phone --json '{"kind":"device","name":"Office phone"}'
api -X PUT $R/accounts/email/combinations/sms --json '{"needs":["phone"],"note":"Ask for a text"}'
api -X PUT $R/objects/phone/holders/ann
api -X POST $R/my/holdings/phone/confirmation
api $R/recovery.txt
```

    Recovery plan for Food bank
    As of 2027-01-08

    Steps
    1. Contact Ann.
    2. Get Office phone from Ann (step 1).
    3. Open Email with Office phone (step 2).
       Note: Ask for a text
    4. Open Vault with Email (step 3).

Then she asks what would happen if the phone were lost.

```sh
api "$R/recovery.txt?lost=phone"
```

    Recovery plan for Food bank
    As of 2027-01-08
    Without Office phone

    Steps
    There's no way back in.

    Stranded
    - Email
      Combination "codes" lacks Vault (stranded).
      Combination "sms" lacks Office phone (lost).
    - Vault
      Combination "reset" lacks Email (stranded).

The first request below tries every such loss, and finds that Ann, the phone and the email are each a
single point of failure. The second plans a *withdrawal*, which is a loss that's known in advance.
Its reply warns that retiring the phone would strand both accounts.

```sh
api $R/single-points
api -X PUT $R/withdrawals/old-phone --json '{"entry":"phone","on":"2027-06-01"}'
```

**Confirmations expire, and need renewing.** Each lasts for the register's `confirmation_days`, which
is 180 by default. After that, every report ignores the holding, so both of Ann's accounts would be
stranded. The holder renews it by sending the same `POST` again. The service sends no reminders, so
read `GET /holdings` to see when each one expires.

## Places
One fire can take several ways in, so record where things are kept, and what opens each place. This
continues the example.

```sh
api -X PUT $R/entries/office --json '{"kind":"place","name":"Office"}'
api -X PUT $R/places/office/combinations/door --json '{"needs":["ann"]}'
api -X PUT $R/entries/phone/place --json '{"place":"office"}'
api $R/recovery.txt
api "$R/recovery.txt?lost=office"
```

The first plan now opens the office before it gets the phone, and the second blames the lost office.

    3. Get Office phone from Ann (step 1), in Office (step 2).

      Combination "sms" lacks Office phone (Office is lost).

A device, a paper code or a place is kept in at most one place, so a copy that's kept elsewhere needs
its own key. Nobody holds a place, no combination may need one, and trustees see nothing of them.

A place is *shut* if none of its combinations can be met, or it has none. It opens if it's neither
lost nor shut, and any place around it is open. An object needs a confirmed holder, and its place open.

Deleting or withdrawing a place leaves what was directly in it with no place. It also ends the
confirmations of every object inside, however deep, since nobody has said where those are now.

## Successors
The withdrawal of a person, or of one holder, may name a `successor` who takes over what they hold.

```sh
api -X PUT $R/entries/cyd --json '{"kind":"person","name":"Cyd"}'
api -X PUT $R/withdrawals/to-cyd \
  --json '{"entry":"phone","holder":"ann","successor":"cyd","on":"2027-05-01"}'
```

The successor can be any other recorded person, with or without a seat. Anything else gets 400
`bad_successor`, as does a successor in any other kind of withdrawal. If the successor is deleted or
withdrawn first, the plan stays, with no successor.

Carrying the plan out passes the holdings to the successor, at the end of `GET /holdings`, even in a
full register. One that they already have stays as it is. Seats, roles and combinations aren't
handed over, and objects stay in their places.

A holding arrives unconfirmed, and opens nothing until the successor confirms it. So this plan still
strands both accounts. To avoid that gap, record Cyd as a holder, and have Cyd confirm it, beforehand.

## Before you rely on it
There's no password reset, and the service can be lost like anything else, so appoint a second
administrator and keep a printed plan. Trustees can't read plans, so print one for any who need it.

Anyone who can reach the service can join, and a hostile member can fill its memory or its disk. So
keep it on a private network, or behind a proxy that limits sign-ups and each client's connections.

Administrators hand out the invitation codes, and are trusted not to use them to pose as trustees.

A register may have 500 entries, 1,000 combinations of up to 10 needs, 1,000 holdings and 100
planned withdrawals. A member may have seats in 20 registers.

Each change saves a whole register, and the old copies are dropped as the service runs. So give the
data folder 100 MB, plus ten times the size of the data. Even so, keep these limits in mind:
- Nothing limits the data as a whole. A register can take 2 MB, and each login can have 20. A write
  with an `idempotency-key` also keeps its reply for a day. That can take 50 KB for a withdrawal's
  check, and each login can have 100,000 of them, so one hostile client can still store gigabytes.
- Hundreds of connections at once may take more of the disk than that.
- Changes are saved one at a time, so all of them wait while a very large register is saved. That
  takes some 15 ms.

Restore a backup only while the service is stopped. If you copy one over a running service's files,
later changes seem to be saved, but the files are damaged, and the next start refuses them.

## If a phone that was logged in is lost
1. Log in somewhere else, and send `POST /logout/everywhere`. That ends all of your tokens, including
   the phone's and the one you just got. Wrong guesses at your password never delay it. They can
   hold up logging in if they come from your own address, so if you get 429, try from another.
2. Log in again, and change your password with `POST /me/password`. That ends all of your earlier
   tokens, and each invitation of yours that hasn't been accepted. If you get 429, someone was
   guessing from the phone, so try again in 30 seconds.
3. In each register that you administer, read `GET /seats` for logins that you don't know, and remove
   them with `DELETE /seats/:person`. Whoever had the phone may already have taken a seat.

Without your password, they can't have made anyone an administrator, or deleted a register. But a
token alone can still change what's recorded, remove seats, and seat a trustee whose login looks like
another's, such as `bob` with a Cyrillic letter. So check what's recorded against a printed plan, and
ask each trustee whether they still see the register. If there's a second administrator, your own
seat or role may have gone too, and they can give it back.

## Routes
Bodies are JSON, and `?` marks an optional field. An error is `{"error": code, "message": text}`.
You choose each key, of up to 40 lower-case letters, digits and hyphens. Renaming an object keeps
its confirmations, so a new phone or a new set of codes needs a new key.

| For any member | |
|-|-|
| `POST /join`, `POST /login` | Send `{name, password}`. The reply has a bearer `token` for the other routes. |
| `POST /me/password` | Send `{password, new_password}`. It returns a new `token`, and ends all your others. |
| `POST /logout` | This ends the token that you send it with. |
| `POST /logout/everywhere` | This ends all of your tokens, and nothing else. It takes no password. |
| `DELETE /me` | This closes your login, and gives up all of your seats. If you logged in more than ten minutes ago, you have to send your `{password}`. |
| `POST /registers` | Send `{name, administrator: {key, name}, confirmation_days?}` to make a register, with yourself as its first person and its administrator. The number of days is 180 by default. |
| `GET /registers` | This lists the registers in which you have a seat. |
| `POST /invitations/accept` | Send an invitation's `{code}` to take a trustee's seat. |

The rest are under `/registers/:id`.

| For anyone with a seat | |
|-|-|
| `GET /my/holdings` | This lists what you hold. Each holding is `unconfirmed`, `confirmed` or `expired`. |
| `POST`, `DELETE /my/holdings/:object/confirmation` | `POST` confirms that you have the object, or renews that. `DELETE` takes it back. |
| `DELETE /my/seat` | This gives up your seat, and ends your confirmations. |

| For administrators | |
|-|-|
| `GET`, `PUT`, `DELETE` the register itself | Send `{name, confirmation_days}` to change it, or your `{password}` to delete it. A new number of days applies only to later confirmations. |
| `GET /entries` | This lists all entries, each with its `place` if it has one, and all combinations. |
| `PUT`, `DELETE /entries/:key` | Send `{kind, name}`. The kind is `person`, `account` or `place`, or for an object, `device`, `paper_code` or `memorized`. |
| `PUT`, `DELETE /accounts/:account/combinations/:key` | Send `{needs, note?}`, where `needs` has the keys of the entries that together open the account. |
| `PUT`, `DELETE /places/:place/combinations/:key` | These do the same for a place. In any reply, its combinations have `place` instead of `account`. |
| `PUT`, `DELETE /entries/:key/place` | Send `{place}` to say where the entry is kept. Setting or clearing that keeps its confirmations. Putting a place inside itself gets 409 `inside_itself`. |
| `GET /holdings` | This lists who holds what, and until when that's confirmed. |
| `PUT`, `DELETE /objects/:object/holders/:person` | These add and remove a holder. An object may have several, and any one will do. |
| `GET /seats` | This lists who logs in as each person, and the invitations. |
| `POST /seats/:person/invitation` | This returns a `code` to hand to that person. It lasts for seven days. |
| `PUT /seats/:person/role` | Send `{role, password?}`. The role is `trustee` or `administrator`, and making an administrator takes your password. |
| `DELETE /seats/:person` | This takes away the person's seat or invitation, and ends their confirmations. |
| `GET /recovery`, `GET /recovery.txt` | These give the steps, and what each stranded account and each of the `shut_places` lacks, as JSON or as text to print. Repeat `?lost=` for each loss, and add `account=` to ask about just one account. |
| `GET /circles` | This gives each circle's `accounts`, the objects and places that it runs `through`, its `ways_in` and what's `stranded` in it. It takes `?lost=` too. |
| `GET /single-points` | This says what each single loss strands, worst first. Read `already_stranded` too, since those accounts aren't listed under any loss. |
| `PUT`, `DELETE /withdrawals/:key` | Send `{entry, on, holder?, successor?}` to plan that an entry goes on that day, or that one holder gives it up. The reply has its check, which is described below. `DELETE` cancels the plan. |
| `GET /withdrawals` | This lists the planned withdrawals, earliest first. Each has a fresh check, and its `successor` if it has one. |
| `POST /withdrawals/:key/completion` | Send `{accept_stranded?}` to carry it out. If that would leave accounts stranded which you haven't listed, it gets 409 `would_strand` with those `accounts`. |

The four *reports* are `/recovery`, `/recovery.txt`, `/circles` and `/single-points`. A loss goes in
the query, and a report refuses any body that isn't empty, with 400 `unexpected_body`.
`GET /withdrawals` isn't a report. Like the other lists, it ignores any query or body.

A reply gives each loss once, in the order first sent. With `account=vault`, a printed plan's heading
says `Only for Vault. Other accounts may be stranded.`

Each thing that a stranded account lacks has a `reason`, which is `lost` if you gave it as a loss.
Otherwise an account's reason is `stranded`, and an object's is the first of these that's true:
- `place_lost` means that a place around it is lost. `place` names the outermost one that is.
- `not_held` means that nobody has a current confirmation of it, so it needs confirming.
- `holder_lost` means that everyone who has one is lost, so it needs another holder.
- `place_shut` means that a place around it is shut. `place` names the outermost one that is.

A withdrawal's check lists each account that would be stranded afterward, with the first `cause`
that's enough: `already_stranded`, `this_withdrawal`, `other_withdrawals` planned for that day or
earlier, or `expiring_confirmations` that won't last until that day ends.

## What's proved, and what's tested
In short, the reasoning is proved for every register. A plan uses only what's still held or was opened
earlier, no way back in is missed, accounts that only unlock each other never count as recoverable,
and every entry is tried as a single point of failure. It's also proved who can change a register,
and that only a holder can confirm a holding. Finding the circles, reading requests, writing replies,
logging in and out, and surviving crashes are only tested. The rest of this section has the details.

Each proof is about calls that return, and trusts the library that stores the data and signs members
in. A panic fails its request, and a change that panics isn't saved.

**These are proved of every route,** and also checked before each change is saved (src/state.stet):
- Only an administrator changes or deletes a register. Anyone else can only take an offered seat as
  a trustee, give up their own seat, or change their own confirmations.
- A confirmation comes only from the member in its holder's seat, and ends when they lose that seat.
  The service can't tell who is behind a login, so an administrator could seat a second one of her own.
- A confirmation lasts at most the `confirmation_days` that applied when it was given. Lowering that
  number doesn't shorten earlier ones.
- Each seat and invitation is for a recorded person.

It's also proved that no route leaves a place inside itself, however indirectly, and that a
withdrawal's successor is always a recorded person other than the one who's giving things up.

It's proved too that the function which sets a role makes an administrator, and the one which deletes
a register runs, only after a password has been accepted in the same request. That it's the caller's
own, and that no route does either of those some other way, is only tested.

**These are proved of the functions that work out the reports,** for every register:
- Each step in a recovery plan contacts a person, takes an object from a holder whose confirmation
  hasn't expired, or opens an account or a place with one whole recorded combination. It gets nothing
  that's lost, and uses only what earlier steps got.
- No step takes anything from a place until that place, and every place around it, has been opened.
- An account is called recoverable exactly when such a plan for it exists, and the plan that's
  returned opens it. Accounts that only unlock each other, even through where things are kept, are
  never recoverable, and no step opens one.
- Giving a place to something that had none never makes a stranded account recoverable.
- `shut_places` has exactly the places that are shut.
- Whatever a stranded account or a shut place is said to lack is out of reach, and has the reason and
  `place` that are described above. That each combination lists just what it lacks is only tested.
- The report of single points of failure has each entry once: in `single_points`, with exactly the
  other accounts that its loss would strand, or in `strand_nothing_more` if there are none.
  `already_stranded` has exactly the accounts that can't be recovered now, and `ignored_holdings`
  exactly the holdings with no current confirmation.
- A planned withdrawal's check lists exactly the accounts and causes that are described above. An
  overdue one is checked as if it were planned for today.
- A withdrawal leaves the same accounts stranded with a successor as without one.
- A circle's `ways_in` are exactly its accounts' and places' combinations that need nothing in it,
  counting the place around a place as a need. Its `stranded` are exactly those of its accounts that
  can't be recovered. Finding the circles is only tested.

**These are proved of the functions that edit a register:**
- An entry, a combination, a holder or a planned withdrawal is recorded as it's given. It's refused
  exactly when it refers to something that's unrecorded or of the wrong kind, changes an entry's
  kind, or is new and the register has reached its limit of those. A need that's a place is of
  the wrong kind. A planned withdrawal is also refused for a successor that isn't allowed.
- Recording or clearing a thing's place changes nothing else. It's refused exactly when a key is
  unrecorded or of the wrong kind, or a place would be inside itself, and then changes nothing.
- Deleting or withdrawing an entry removes it, with the combinations, holdings, planned withdrawals,
  seat and invitations that refer to it. What was directly in it is left with no place, and every
  object inside loses its confirmations. Nothing else goes, so a stranded account stays recorded. If
  the entry was only a withdrawal's successor, that withdrawal stays planned, with no successor.
- Deleting or withdrawing a holder removes just that holding, and any plan to withdraw it.
- After a handover, the successor holds every object that was given up. Their new holdings are
  unconfirmed, their old ones are as they were, and nobody else's have changed. Planning one changes
  no holding.
- A planned withdrawal is carried out unless it takes the last administrator or leaves an account
  stranded that wasn't named. A refusal changes nothing, and `would_strand` lists just those accounts.
- A register always has an administrator, and no member has two seats in it. Accepting an invitation
  takes its code, before it expires, and gives only that person's seat, as a trustee.
- Ending a member's invitations takes out each one that they sent, in every register, and changes
  nothing else there. That a new password sets this off is only tested.
- The access check never turns an administrator away from their register, or stops a seated holder
  from confirming.

**These are proved of the functions that answer a trustee or an outsider** (src/privacy.stet). They
cover asking for a whole register, one's membership or one's holdings, confirming a holding, taking
that back and leaving.
- What a trustee gets, even in a refusal, depends only on the register's name and number of days,
  their own seat, and their own holdings with the objects' names.
- Someone with no seat gets the same refusal, whether or not the register exists.

That proof stops at src/access.stet. It trusts each handler to pass the real caller and add nothing,
and says nothing of timing. It leaves out trying a change that's for administrators, which registers
are listed, accepting an invitation, changing a password and closing a login. Tests run the whole
server with and without a hidden record, and compare the replies.

**These are checked on every call:**
- A withdrawal is carried out only if each account that's left is recoverable, or was named in
  `accept_stranded`. That this check lets no other through is proved.
- A member has seats in at most 20 registers. That isn't proved, and a test goes past it.

**These are only tested:**
- Which entries make a circle, which needs are listed for a stranded account or a shut place, and
  whether a stranded account is marked as lost itself.
- The order of each list but a plan's steps, and most errors' codes.
- An invitation's seven days, and that closing a login gives up all of its seats.
- That a new password follows the rules for joining, and ends the old password, tokens and
  invitations together or not at all.
- That logging out everywhere ends just the member's tokens, and isn't delayed by guesses.
- That an account's routes refuse a place, and a place's an account.
- Turning requests into arguments, and reports into JSON and text. That includes that no report skips
  a loss, that a plan's heading says what was asked, and that it calls no two entries the same.
- Races, crashes, a failing disk, and how much of the disk is used.

The circles and the proved reports are also compared with a plain model.

These scripts run the built server, and share the helpers in test/support/. The gate runs only those
in test/, where the slowest report took one to three seconds. Each one in slow/ says how to run it.

| Script | What it does |
|-|-|
| test/full.stet | It fills a register to its limits. |
| test/nested.stet | It fills one with places that are 275 deep. |
| test/handover.stet | It hands over 389 objects in a full register. |
| test/disk_one_client.stet | It checks the disk's use while one client keeps changing one of two very large registers. |
| slow/disk_one_client.stet | It runs that same check for 150 seconds. |
| slow/disk_eight_clients.stet | It checks the disk's use while eight clients change a full register. |
| slow/disk_any_change.stet | It checks the disk's use with other sizes, changes and numbers of clients. |
| slow/password.stet | It changes the password of a member who has sent invitations in 20 full registers. |
