# Notes

## Open questions about the spec
- **What does "ignoring expired confirmations" mean?** It's read as "an expired confirmation is no
  evidence". An object that nobody has confirmed lately counts as not held, in every report and
  plan. The other reading, that expiry is overlooked, would call an account safe on old news.
- **Does a withdrawal that strands an account have to be refused?** The spec only says "checked".
  People leave whether or not it's safe, so it's refused until the administrator names each
  account that it leaves stranded.
- **May trustees read the plans?** The register is a map for an attacker, so they may not. They
  see only what they hold. The administrator can print a plan for them, or appoint a second
  administrator.
- **Should anyone be able to join?** They can, and each login may store about 40 MB. When memory is
  full nobody can add anything, though reports and removals work. Each change also saves its whole
  register, so hundreds of connections that change a full one take gigabytes of disk a minute. For
  the open internet, joining would need an invitation, and a register a row for each of its parts.
- **Must a confirmation be safe from the administrator?** She hands out the invitation codes, so she
  can seat a second login of her own and confirm as a trustee. `GET /seats` shows each seat's login.
  Stopping that takes an identity that she doesn't control, such as a sign-in at another site.
- **Should renaming an object end its confirmations?** It doesn't, so that mending a typo strands
  nothing. But if she reuses a key for a new phone or new codes, they count as confirmed.
- **What if the lost phone was logged in to this service?** Its session lasts up to 30 days, and a
  member can't change their password or end their other sessions. They have to hand over their
  registers and close the login. The alternative is a route for a new password, which ends them all.

## Rules that must always hold
1. Accounts that only unlock each other never count as recoverable.
2. Every step in a plan uses only things that we still hold, or that an earlier step opened.
3. If there's a way back into an account, the service finds it.
4. A report of single points of failure tests every person and object that we've recorded.
5. An object counts as held only while its holder's own confirmation hasn't expired. A
   confirmation ends with the seat that gave it.
6. No withdrawal is carried out that leaves an account stranded without my saying so.
7. Only our administrators see or change the register. A trustee sees and confirms only what they
   hold.
8. A withdrawal or a deletion takes out only what it's for, and what refers to that. A refused one
   changes nothing.

## Other rules
- A person counts as available unless they're lost. They need no seat and no confirmation.
- Nobody can confirm for someone else, not even an administrator.
- A confirmation's expiry is fixed when it's given, so changing `confirmation_days` affects only
  later ones.
- Closing a login gives up all of its seats, and so its confirmations.
- A trustee also sees the register's name, and can tell `confirmation_days` from their own expiry.
- Any entry can be lost, including an account, which can't then be opened in that scenario.
- A loss that isn't a recorded entry gets 400, and isn't skipped. So does a query parameter that
  `/recovery`, `/recovery.txt`, `/circles` or `/single-points` doesn't take.
- An entry's kind can't change. Names and notes are one line, of up to 100 and 200 characters.
- Entries may share a name. A printed plan then adds each one's key, as in `Phone [old-phone]`.
- A combination may need its own account. That's reported as a circle.
- Deleting an entry or a holder records what's already gone, so it isn't checked for stranding.
  Deleting an entry also deletes each combination that needs it, whole.
- Where several combinations work, a plan uses the first that it finds, which may not be the shortest.
- A planned withdrawal changes no other report until it's carried out, even once it's overdue. It
  can be carried out early. Its day is in UTC.
- A withdrawal's check looks no further than its own day. If it makes a later one unsafe, that shows
  in the later one's check, in `GET /withdrawals`.
- Carrying out a withdrawal goes by the register as it is then, so other plans and confirmations that
  are about to expire don't stop it.
- Carrying out a withdrawal needs consent for accounts that were stranded before it, too.
- An invitation works once, for seven days. A new one for the same person replaces it, and it ends
  if its sender stops being an administrator. It makes a trustee, who can then be promoted.
- A member has at most one seat in a register.
- A register's last administrator can't step down, be withdrawn or close their login. They have to
  appoint another, or delete the register.
- A register in which you have no seat gets 404. A trustee gets 403 from an administrator's routes.
- Changes are saved one at a time, and members take turns. One that has waited ten seconds gets 503
  `busy`, and isn't saved.
- A write that repeats an `idempotency-key` within a day gets the first reply. It gets 409
  `already_done` if the caller has since lost a seat or changed role, even by a register's deletion.
