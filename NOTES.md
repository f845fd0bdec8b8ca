# Notes

## Open questions
None.

## Rules that must always hold
1. A block is in my list exactly when every subsystem that I asked for has marked it good.
2. The intervals of a run are sorted and disjoint, and no two touch.
3. The luminosity that I'm given is exactly the sum over the blocks in my list.
4. My list shows the flags and luminosities of one moment, however many runs it has.
5. A change to a run is saved whole or not at all, and never loses another that's made at the same time.
6. Only a subsystem's crew changes its flags or signs them off.
7. Whichever program changes a subsystem's flags, or stores its first ones, its revision rises. A request that gives a `revision` never overwrites a change that was made since.
8. A sign-off says who signed, covers just the flags that they saw, and never changes. Whichever program stores it, it reads back as those flags, and a subsystem's sign-offs in a run, read in order, give just what counts as signed.
9. A run has just the blocks of the last recording that was accepted, and today's flags and lists never show a block past its end. No recording changes a flag, a revision or a sign-off.
10. A release is the list of one moment, at which every block in its range was marked and signed for each of its subsystems. It gives the same record, blocks and luminosities for ever.
11. A release is saved whole or not at all, no two have one name, and a refusal leaves its name free.
12. Taking `lost` from a release and adding `gained` gives exactly the blocks of today's list.
13. An invitation's code stops working for good when whoever made it is disabled or is no longer a coordinator. The person can be invited again.
14. No route makes an account an admin before it has joined.
15. Once the server has started with an admin's id in `REMOVE_ADMINS`, no password, token or invitation code of theirs works, until someone enables the account, and then only the password does. Their removal changes no flag, sign-off, list or place on a crew.

## Other rules
### Runs and flags
- Runs and subsystems are never deleted or renamed. A run with a wrong number can be cut to one block, but a release that spans it gets `not_ready` until its crews have marked and signed that block.
- The blocks that a run gains start unmarked, even if it once had them. A marked block can't go back to unmarked.
- `fewer_blocks` names the last flagged block, and refuses the whole recording, even from a coordinator who is on that crew.
- A request that changes no flag of a subsystem leaves its revision alone, but still gets 409 `revised` if it gives a stale one. Every subsystem's 400, 403 or 404 comes before that.
- A `revision` of null gets 400, and an `If-Match` header is ignored.
- A request that has begun may save its flags just after its author is taken off the crew.
- Any member of a crew may sign its flags. Who set a flag isn't recorded.
- A sign-off doesn't cover luminosities. A signed run can be corrected and published with no new sign-off, and its earlier luminosities aren't kept.

### Lists and releases
- A list has to name at least one subsystem, and an unknown name is refused. So is a query with an unknown or empty field. Names are sorted by their bytes.
- A run with no good block is left out of a list, and has 0 for that list in a release's changes.
- A list whose blocks all delivered 0 isn't empty, and can be published.
- A subsystem's or a release's name has 1 to 40 lower-case letters, digits, `-` or `_`.
- Only recorded runs can be open, whether or not a crew has touched them. A run that's recorded after a release shows in its changes once it has a good block.
- A release's moment is just before its `published_at`, so a flag that's revised in between shows in its changes.
- Corrections that cancel within an interval, such as 9, 9 to 10, 8, don't show in a release's changes.
- A release's changes get 422 while today's list is over a list's limits, and can't be asked for in ranges. Its own list can still be read.
- Publishing that gets 504 may have been saved. A retry with its `idempotency-key` waits for a turn too, but gets the first reply in place of 429.

### Accounts
- A coordinator or an admin manages only accounts of a lower role, and can give roles up to their own. Accounts are disabled and never deleted.
- Making an account an admin before it has joined gets 409 `not_joined`, after any 403 or 404. An admin whom an earlier version promoted before they joined stays one, and their code still works.
- An invitation's code works once, for seven days. Inviting someone again ends their earlier code, but a change of its maker's password doesn't.
- Coordinators are trusted to say who is who. One can join and sign under the name of someone who hasn't joined, or one that looks like it. So give a person a role or a place on a crew only once they've said that they're in. An account that has joined outlasts its inviter.
- Once a person has joined, nobody else can set their password. Someone who forgets theirs gets a new account, under another name.
- An account can have 10,000 sign-ins at once. One more ends the one that was used least recently.
- Each item of `REMOVE_ADMINS` has to be exactly an account's id, with no space or stray comma. Otherwise the server names the item and exits, and removes and adds nobody.
- `REMOVE_ADMINS` leaves an account that isn't an admin alone, so the setting may stay until that account is made an admin again.
- An `ADMIN_NAME` that's been used before brings nobody back. With such a name, or too weak a password, the server starts without adding an admin.

### The database
- It doesn't stop another program withdrawing a flag, or storing one past a run's end. After a signed flag is withdrawn, the crew's sign-off can get 500, and the run stays open. A flag past the end shows among the run's flags, in spite of rule 9, but not in lists.
- An unreadable sign-off, or flags at revision 0, that an earlier version took from another program stay as they are. That run can still be flagged and signed, but an unreadable sign-off's page gets 500.
- The health check counts a database that doesn't answer in 2 s as lost. After a failover, the first few checks may still get 503.
