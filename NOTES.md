# Notes

## Open questions about the spec
- Does rule 20 cover `GET /withdrawals`? I took "report" to mean `/recovery`, `/recovery.txt`,
  `/circles` and `/single-points`. Like the other lists, it ignores any query or body.

## Rules that must always hold
1. Accounts that only unlock each other never count as recoverable.
2. Every step in a plan uses only things that we still hold, or that an earlier step opened.
3. If there's a way back into an account, the service finds it.
4. A report of single points of failure tests every person, object and place that we've recorded.
5. An object counts as held only while its holder's own confirmation hasn't expired. A
   confirmation ends with the seat that gave it.
6. No withdrawal is carried out that leaves an account stranded without my saying so.
7. Only our administrators see or change the register. A trustee sees and confirms only what they
   hold.
8. A withdrawal or a deletion takes out only what it's for, and what refers to that. For a place,
   that includes the confirmations of every object inside. A refused one changes nothing.
9. Once I've changed my password, no token or unused invitation that I had before lets anyone in.
10. Changing a password changes no seat, role or confirmation.
11. Each reason that's given for a stranded account is true of the register and the losses that I
    asked about.
12. No plan takes anything from a place until earlier steps have opened it and every place around it.
13. Giving a place to something that had none never makes a stranded account recoverable.
14. No place is inside itself, however indirectly.
15. Trustees see nothing of places.
16. Once I've logged out everywhere, no token that I had before lets anyone in, and nothing else has
    changed. Wrong guesses at my password never delay that.
17. After a handover, the successor is listed as a holder of every object that was given up, and
    nobody else's holdings have changed.
18. A plan's successor is always a recorded person.
19. Without an administrator's password, nobody becomes an administrator of our register, and nobody
    deletes it.
20. No report skips a loss that I sent, in its query or in a body. It counts it, or refuses.
21. No printed plan calls two entries the same thing, whatever they're named.

## Other rules
- An expired confirmation is no evidence, in any report or plan.
- A withdrawal that strands accounts is refused until the administrator names each of them.
- Trustees don't read plans. An administrator can print one for them.
- Anyone who can reach the service may join. It's for a private network, so the disk that hundreds
  of connections can take is an accepted limit, and a register is stored as one row.
- However often a client changes a register, the disk that's used stays in proportion to the data.
  Keeping it so mustn't slow changes to ordinary registers.
- Administrators are trusted not to pose as trustees, though they hand out the invitation codes.
- Renaming an object keeps its confirmations.
- Changing a password, setting a role to `administrator` and deleting a register always take the
  caller's current password. If that's wrong or missing, they get 403 `bad_password`. After five wrong
  guesses among them each waits, as at logging in. After ten, a member gets one try every 30 seconds,
  and 429 for the rest. Guesses at `DELETE /me` count too. No guess holds up another change.
- On a register's routes, only an administrator's password is looked at, or counts as a guess. It's
  checked before the seat is looked up, and even if that's an administrator's already. One that's sent
  with the role `trustee` is ignored.
- A new password that joining would refuse gets the same 400. That includes the member's own name.
- A new password ends the invitations that its member sent, in every register, and nobody else's
  invitations or tokens. A refused call changes nothing.
- Logging out everywhere leaves the count of wrong guesses as it is.
- Clearing the place of something that has none gets 204. If both keys are wrong in putting something
  in a place, the path's 404 comes first.
- An account's combination routes give 404 for a place, and a place's do for an account.
- Whether a place is shut depends only on its own combinations. So one that's lost, or inside one
  that doesn't open, is in `shut_places` only if none of them can be met, and prints what they lack.
- `shut_places` has every shut place, even with `?account=`. A plan opens only the places it uses.
- Circles are in the order of their first keys, counting both `accounts` and `through`.
- When a place is deleted or withdrawn, a trustee sees that their confirmation has ended, but not why.
- A person counts as available unless they're lost. They need no seat and no confirmation.
- Nobody can confirm for someone else, not even an administrator.
- A confirmation's expiry is fixed when it's given, so changing `confirmation_days` affects only
  later ones.
- Closing a login gives up all of its seats, and so its confirmations.
- A trustee also sees the register's name, and can tell `confirmation_days` from their own expiry.
- Any entry can be lost, including an account, which can't then be opened in that scenario.
- A loss that isn't a recorded entry gets 400, and isn't skipped. So does a query parameter that
  `/recovery`, `/recovery.txt`, `/circles` or `/single-points` doesn't take.
- Those four refuse a body before they look at the caller's seat. A chunked one is refused unread,
  even if it's empty. One that's over 64 KiB gets 413, as on any route.
- An entry's kind can't change. Names and notes are one line, of up to 100 and 200 characters.
- Entries may share a name. A printed plan then adds each one's key, as in `Phone [old-phone]`. It
  does the same for any name that contains `[`. Case and spaces at the ends don't make names differ,
  but letters that only look alike do.
- A combination may need its own account. That's reported as a circle.
- Deleting an entry or a holder records what's already gone, so it isn't checked for stranding.
  Deleting an entry also deletes each combination that needs it, whole.
- Where several combinations work, a plan uses the first that it finds, which may not be the shortest.
- A planned withdrawal changes no other report until it's carried out, even once it's overdue. It
  can be carried out early. Its day is in UTC.
- A withdrawal's check looks no further than its own day. If it makes a later one unsafe, that shows
  in the later one's check, in `GET /withdrawals`.
- Carrying out a withdrawal goes by the register as it is then, so other plans and confirmations that
  are about to expire don't stop it.
- Carrying out a withdrawal needs consent for accounts that were stranded before it, too.
- A holding that's handed over starts unconfirmed, by rule 5. So naming a successor never keeps an
  account from being stranded, in a withdrawal's check or in carrying it out.
- A `successor` that's null is none. Text that couldn't be a key, even an empty one, gets 400
  `bad_successor`. Every other refusal comes before that one, including 409 `full`.
- A successor who only loses their seat stays in the plan.
- An invitation works once, for seven days. A new one for the same person replaces it, and it ends
  if its sender stops being an administrator. It makes a trustee, who can then be promoted.
- A member has at most one seat in a register.
- A register's last administrator can't step down, be withdrawn or close their login. They have to
  appoint another, or delete the register.
- A register in which you have no seat gets 404. A trustee gets 403 from an administrator's routes.
- Changes are saved one at a time, and members take turns. One that has waited ten seconds gets 503
  `busy`, and isn't saved. A new password doesn't wait for a turn, and nor does logging out.
- A write that repeats an `idempotency-key` within a day gets the first reply. It gets 409
  `already_done` if the caller has since lost a seat or changed role, even by a register's deletion.
  So does a repeated promotion or deletion of a register, since a request with a password isn't kept.
  Logging out everywhere ignores the key, and always ends the tokens.
