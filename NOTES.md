# Notes

## Rules that must always hold
The top of src/main.stet says what enforces each of these, under the same number.

1. Accounts that only unlock each other never count as recoverable, even if their circle runs through
   the places where things are kept.
2. Every step in a plan uses only things that we still hold, or that an earlier step opened. It takes
   nothing from a place until earlier steps have opened that place and every place around it.
3. If there's a way back into an account, the service finds it.
4. A report of single points of failure tests every person, object and place that we've recorded.
5. In every report and plan, an object counts as held only while its holder's own confirmation hasn't
   expired. A confirmation ends with the seat that gave it.
6. No withdrawal is carried out until I've named each account that it leaves stranded, even one that
   was stranded before.
7. Only our administrators see or change the register. A trustee sees and confirms only what they
   hold, and sees nothing of places or plans.
8. A withdrawal or a deletion takes out only what it's for, and what refers to that. For a place,
   that includes the confirmations of every object inside. A refused one changes nothing.
9. Once I've changed my password or logged out everywhere, no token that I had before lets anyone in.
   A new password also ends my unused invitations, and changes no seat, role or confirmation. Logging
   out everywhere changes nothing else, and wrong guesses at my password never delay it.
10. Each reason that's given for a stranded account is true of the register and the losses that I
    asked about.
11. Giving a place to something that had none never makes a stranded account recoverable.
12. No place is inside itself, however indirectly.
13. A withdrawal's successor is always a recorded person. After the handover, they're listed as a
    holder of every object that was given up, and nobody else's holdings have changed.
14. Without an administrator's password, nobody becomes an administrator of our register, and nobody
    deletes it.
15. No report skips a loss that I sent, in its query or in a body. It counts it, or refuses.
16. No printed plan calls two entries the same thing, whatever they're named.

## Other rules
These are the rules that neither SPEC.md nor README.md gives.

### Passwords
- Changing a password, setting a role to `administrator` and deleting a register get 403
  `bad_password` if the caller's password is wrong or missing. After five wrong guesses among them
  each waits, as at logging in. After ten, a member gets one try every 30 seconds, and 429 for the
  rest. Guesses at `DELETE /me` count too. No guess holds up another change.
- On a register's routes, only an administrator's password is looked at, or counts as a guess. It's
  checked before the seat is looked up, and even if that's an administrator's already. One that's sent
  with the role `trustee` is ignored.
- A new password that joining would refuse gets the same 400. That includes the member's own name.
- A new password ends nobody else's invitations or tokens. A refused one changes nothing.
- Logging out everywhere leaves the count of wrong guesses as it is.

### Seats
- A register in which you have no seat gets 404. A trustee gets 403 from an administrator's routes.
- An invitation works once. A new one for the same person replaces it, and it ends if its sender
  stops being an administrator.
- A register's last administrator can't step down, be withdrawn or close their login. They have to
  appoint another, or delete the register.

### Entries and places
- Names and notes are one line, of up to 100 and 200 characters.
- A combination may need its own account. That's reported as a circle.
- An account's combination routes give 404 for a place, and a place's do for an account.
- Clearing the place of something that has none gets 204. If both keys are wrong in putting something
  in a place, the path's 404 comes first.
- Deleting an entry or a holder records what's already gone, so it isn't checked for stranding.
- When a place is deleted or withdrawn, a trustee sees that their confirmation has ended, but not why.

### Reports
- A person counts as available unless they're lost. They need no seat and no confirmation.
- Any entry can be lost, including an account, which can't then be opened in that scenario.
- A loss that isn't a recorded entry gets 400. So does a query parameter that a report doesn't take.
- A report refuses a body, and then a parameter that it doesn't take, before it looks at the caller's
  seat. A chunked body is refused unread, even if it's empty. One that's over 64 KiB gets 413, as on
  any route.
- Where several combinations work, a plan uses the first that it finds, which may not be the shortest.
- Whether a place is shut depends only on its own combinations. So one that's lost, or inside one
  that doesn't open, is in `shut_places` only if none of them can be met, and prints what they lack.
- `shut_places` has every shut place, even with `?account=`. A plan opens only the places it uses.
- Circles are in the order of their first keys, counting both `accounts` and `through`.
- Entries may share a name. A printed plan then adds each one's key, as in `Phone [old-phone]`. It
  does the same for any name that contains `[`. Case and spaces at the ends don't make names differ,
  but letters that only look alike do.

### Withdrawals
- A planned withdrawal changes no report until it's carried out, even once it's overdue. It can be
  carried out early. Its day is in UTC.
- A withdrawal's check looks no further than its own day. If it makes a later one unsafe, that shows
  in the later one's check, in `GET /withdrawals`.
- Carrying out a withdrawal goes by the register as it is then, so other plans and confirmations that
  are about to expire don't stop it.
- A `successor` that's null is none. Text that couldn't be a key, even an empty one, gets 400
  `bad_successor`. Every other refusal comes before that one, including 409 `full`.
- A successor who only loses their seat stays in the plan.

### Saving changes
- However often a client changes a register, the disk that's used stays in proportion to the data.
  Keeping it so mustn't slow changes to ordinary registers. The service is for a private network, so
  the disk that hundreds of connections can take is an accepted limit, and a register is one row.
- Members take turns to save their changes. One that has waited ten seconds gets 503 `busy`, and isn't
  saved. A new password doesn't wait for a turn, and nor does logging out.
- A write that repeats an `idempotency-key` within a day gets the first reply. It gets 409
  `already_done` if the caller has since lost a seat or changed role, even by a register's deletion.
  So does a repeated promotion or deletion of a register, since a request with a password isn't kept.
  Logging out everywhere ignores the key, and always ends the tokens.
