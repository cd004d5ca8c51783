# Reviews
The owner has settled the points in both of these. README.md and NOTES.md say what holds today.

## 2027-01-08, at c08ced3
**I found no bug.** Everything here was tried through the built server.

### What I tried
- 37,500 random steps in 150 registers, with 30 kills, against a separate model. They included 788
  handovers, nested places, reused keys and overdue plans. The holdings and their order, the
  withdrawals' checks, what's lacking and why, single points and circles all agreed.
- Days from 0000-01-01 to 9999-12-31, and on each side of an expiry; misspelled and repeated fields
  and parameters; odd successors; and names that are alike, invisible or right-to-left.
- Guests, strangers and trustees at an administrator's routes; an `idempotency-key` repeated after a
  restart and after a lost seat; and 200 races between two handovers in a chain.
- Requests held half-sent while their member logs out everywhere. Writes get 401. A read that's held
  for half a second is still answered, and one that's held for four seconds or more isn't.
- Three registers at every limit, with a chain of 389 accounts or places 236 deep. The slowest report
  was `GET /withdrawals`, at 3.6 s. One client filling 20 large registers used 47 MB of disk at most.
- Data from the build before successors, which opens and hands over. A log that's emptied or has a
  flipped bit is refused. One that's cut in half opens at its last whole change, and that's logged.

I didn't wait a day for a confirmation to expire, or repeat the flood of connections that fills the
disk, which the owner has accepted.

### For the owner to decide
I saw each of these happen. None is a bug, but each could hurt a user. The worst is first.

1. **Whoever has an administrator's phone can take the register for good.** With just her token,
   they invite a login of their own and promote it, and it then removes her seat. After she logs out
   everywhere and in again, `GET /seats` gets 404, so README.md's third step can't be done. Should
   promoting someone, or removing an administrator, take a password?
2. **Guesses at `POST /login` from her own address hold off the first step for a lost phone.** Logging
   out everywhere isn't delayed, but she needs a token for it. While eight clients at her address
   guessed, 27 of her 28 logins in a minute got 429, and the phone's token still worked. Guesses from
   another address had no effect. That's the server library's limit on logins. Is it acceptable on a
   network where people share an address?
3. **Deleting a person discards their planned handover.** Cyd holds the fob, and a plan passes it to
   Bob. `DELETE /entries/cyd` gets 204, the plan goes, and nobody holds the fob. Should that warn?
4. **Handing over an account's only way in strands it.** That same plan gets 409 `would_strand`, since
   Bob would get the fob unconfirmed. The way around is to record him as a holder by hand, which is the
   work that a successor was meant to save. Should a successor be able to confirm in advance?
5. **An overdue withdrawal changes no other report.** If Bob was due to leave three days ago and nobody
   carried that out, a recovery still counts on him and all that he holds. Should the plan say so?
6. **Lowering `confirmation_days` doesn't shorten earlier confirmations.** After a change from 180 to
   1, they still count for their 180 days.

The owner has already accepted two more that I saw: an administrator can confirm as a trustee
through a second login, and a renamed object keeps its confirmations.

## 2027-01-08, at 84ac259
This review looked where the one above didn't. **I found two bugs,** both through the built server.

### Bugs
**1. One client, sending one request at a time, took two large registers to 7 GB of disk.**
- **Input:** On an empty server, Ann makes two registers. Each has a device `phone` and 11 accounts
  with keys of 40 characters. The first account gets 1,000 combinations, also with keys of 40
  characters. Each needs the other ten accounts, and its note is `鍵` 200 times. Bob is a trustee who
  holds the phone in the first register. He repeats `POST /my/holdings/phone/confirmation`, and waits
  for each reply.
- **The right answer:** The data folder stays at tens of MB, since each register is about 1.2 MB.
  slow/disk.stet allows 100 MB for a full register, and the limit that the owner accepted is a flood
  of hundreds of connections. README.md warns of a hostile member, but this doesn't take one.
- **What it did:** Just recording the registers took 133 MB. Bob's 8,298 confirmations in 150 s took
  it as high as 7,038 MB, and left it at 6,188 MB. It was the same after two idle minutes, and a
  restart then took 26 s. In a separate run, just recording a second register at every limit took
  the folder from 7 MB to 1,357 MB.
- **When it happens:** Only with very large registers, and only if the store has plenty of other data.
  One such register alone stayed at 10 MB, and beside eight ordinary ones of 500 entries it reached
  1,453 MB in 20 s. Five with `я` in the notes, eight with `x`, and 30 ordinary ones all stayed under
  45 MB. With a pause of 0.1 s between Bob's requests it reached 807 MB, and with 1 s, 129 MB.
- **Its effect:** I saw no data lost. With the server's files limited to 1 GB, Bob got 507 after 16 s.
  A small register could still be changed, and the space came back about 20 s later. I didn't fill a
  real disk.

**2. A printed plan can call two entries the same thing.** This one is minor, as it takes odd naming.
- **Input:** In README.md's first example, rename `phone` to `Phone [old]`. Add the devices `old` and
  `spare`, both named `Phone`. Get `/recovery.txt?lost=old`.
- **The right answer:** The lost phone and the one that's used read differently. That's why a plan
  adds keys, and src/printout.tests says that it holds "whatever they're named".
- **What it did:** It printed `Without Phone [old]`, and then `2. Get Phone [old] from Ann (step 1).`

### What else I tried
- The server's clock moved to each side of a confirmation's expiry, an invitation's seven days and a
  token's 30, and past the ten minutes for closing a login. Also 12 years on, and a year on and back.
- 3,000 printed plans in 150 random registers, compared line by line with their JSON.
- Data from the first release and from before places, and going back to each, which is refused.
- Two servers on one folder, a folder behind a link, one that's moved or removed in use, writes that
  fail, and 40 stops or kills amid 4,134 changes to a full register. The kills lost no saved change.
- A lost phone that sends 100 guesses, reports or changes at once from another address. Logging in
  and out everywhere took under 0.1 s. Reports under way were answered, but showed no later change.
- An `idempotency-key` on joining, logging in and out, passwords, invitations and a refused
  completion; a closed login's name taken again; and six invitations racing for a 20th seat.
- 500 losses in one query, odd paths and queries, keys such as `null`, and 32 large reports at once.
  Eleven of 32 `GET /withdrawals` got 504 in the deepest register. Others' changes took under 0.5 s.
- A search of the data and the log for a password, a token and invitation codes, which found none.

### For the owner to decide
I saw each of these happen. The worst is first, and the six in the review above are still open.

1. **A lookalike login gets past the steps for a lost phone.** With Ann's token, someone unseats Bob
   and seats the login `bоb`, whose `о` is Cyrillic. After her first two steps, `GET /seats` looks
   just as it did, and plans count the impostor's confirmations. Should it show when a seat was taken?
2. **A token alone deletes a register for good,** so whoever has the phone can. Should that take a
   password?
3. **A loss that's sent in a body is skipped.** `GET /recovery` with the body `{"lost":["phone"]}` gets
   200, and calls both accounts recoverable. Should it get 400, as a misspelled parameter does?
4. **A printed plan for one account doesn't say so.** With a stranded Bank added to the example,
   `/recovery.txt?account=vault` is the same, byte for byte, as the whole plan was with nothing
   stranded. Should its heading name the account?
5. **A person who has closed their login still opens accounts.** If a combination needs Bob himself,
   the plan still says "Contact Bob", with no warning. Should a report mark people who have no seat?
6. **A new withdrawal can look safe while it makes a later one unsafe.** The fob and the phone each
   open the email, and the phone is to go on February 2. Planning the fob for February 1 returns an
   empty `stranded`, and only `GET /withdrawals` shows the harm. Should the reply warn of it?
7. **Copying a backup over a running server's files damages them silently.** Eight later changes got
   204, and the next start refused the data. Should README.md say how to back up and restore?
