# Notes

## Open questions about the spec
- **What does "ignoring expired confirmations" mean?** It's read as "an expired confirmation is no
  evidence". An object that nobody has confirmed lately counts as not held, in every report and
  plan. The other reading, that expiry is overlooked, would call an account safe on old news.
- **Does a withdrawal that strands an account have to be refused?** The spec only says "checked".
  People leave whether or not it's safe, so it's refused until the administrator names each
  account that it leaves stranded.
- **May trustees read the plans?** The register is a map for an attacker, so they may not. They
  see only what they hold. The administrator can print a plan for them, or appoint a second
  administrator.

## Rules that must always hold
1. Accounts that only unlock each other never count as recoverable.
2. Every step in a plan uses only things that we still hold, or that an earlier step opened.
3. If there's a way back into an account, the service finds it.
4. A report of single points of failure tests every person and object that we've recorded.
5. An object counts as held only while its holder's own confirmation hasn't expired.
6. No withdrawal is carried out that leaves an account stranded without my saying so.
7. Only our administrators see or change the register. A trustee sees and confirms only what they
   hold.
