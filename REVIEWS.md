# Reviews

## 2027-01-08, at c08ced3
**I found no bug.** Everything here was tried through the built server.

### What I tried
- 37,500 random steps in 150 registers, with 30 kills, against a separate model. They included 788
  handovers, nested places, reused keys and overdue plans. The holdings and their order, the
  withdrawals' checks, what's lacking and why, single points and circles all agreed.
- Days from 0000-01-01 to 9999-12-31, and on each side of an expiry; misspelled and repeated fields
  and parameters; odd successors; and names that are alike, invisible or right-to-left.
- Guests, strangers and trustees at an administrator's routes; an `idempotency-key` repeated after a
  restart and after a lost seat; and 200 races between two handovers in a chain.
- Requests held half-sent while their member logs out everywhere. Writes get 401. A read that's held
  for half a second is still answered, and one that's held for four seconds or more isn't.
- Three registers at every limit, with a chain of 389 accounts or places 236 deep. The slowest report
  was `GET /withdrawals`, at 3.6 s. One client filling 20 large registers used 47 MB of disk at most.
- Data from the build before successors, which opens and hands over. A log that's emptied or has a
  flipped bit is refused. One that's cut in half opens at its last whole change, and that's logged.

I didn't wait a day for a confirmation to expire, or repeat the flood of connections that fills the
disk, which the owner has accepted.

### For the owner to decide
I saw each of these happen. None is a bug, but each could hurt a user. The worst is first.

1. **Whoever has an administrator's phone can take the register for good.** With just her token,
   they invite a login of their own and promote it, and it then removes her seat. After she logs out
   everywhere and in again, `GET /seats` gets 404, so README.md's third step can't be done. Should
   promoting someone, or removing an administrator, take a password?
2. **Guesses at `POST /login` from her own address hold off the first step for a lost phone.** Logging
   out everywhere isn't delayed, but she needs a token for it. While eight clients at her address
   guessed, 27 of her 28 logins in a minute got 429, and the phone's token still worked. Guesses from
   another address had no effect. That's the server library's limit on logins. Is it acceptable on a
   network where people share an address?
3. **Deleting a person discards their planned handover.** Cyd holds the fob, and a plan passes it to
   Bob. `DELETE /entries/cyd` gets 204, the plan goes, and nobody holds the fob. Should that warn?
4. **Handing over an account's only way in strands it.** That same plan gets 409 `would_strand`, since
   Bob would get the fob unconfirmed. The way around is to record him as a holder by hand, which is the
   work that a successor was meant to save. Should a successor be able to confirm in advance?
5. **An overdue withdrawal changes no other report.** If Bob was due to leave three days ago and nobody
   carried that out, a recovery still counts on him and all that he holds. Should the plan say so?
6. **Lowering `confirmation_days` doesn't shorten earlier confirmations.** After a change from 180 to
   1, they still count for their 180 days.

The owner has already accepted two more that I saw: an administrator can confirm as a trustee
through a second login, and a renamed object keeps its confirmations.
