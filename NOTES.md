# Notes

## Open questions
None.

## Rules that must always hold
1. A block is in my list exactly when every subsystem that I asked for has marked it good. A block that's bad or unmarked for one of them is never in it.
2. The intervals of a run are sorted and disjoint, and no two touch.
3. The luminosity that I'm given is exactly the sum over the blocks in my list.
4. A revision of a run is saved whole or not at all, and never loses another that's made at the same time.
5. Only a subsystem's crew changes its flags or signs them off.
6. A sign-off says who signed, covers just the flags that they saw, and never changes afterward.
7. A flag counts as signed only through a sign-off. A subsystem's sign-offs in a run, read in order, give just what counts as signed.
8. My list shows the flags and luminosities of one moment, however many runs it has.
9. An invitation's code stops working for good when whoever made it is disabled or is no longer a coordinator. The person can be invited again.
10. Once the server has started with an admin's id in `REMOVE_ADMINS`, no password, token or invitation code of theirs works, until someone enables the account, and then only the password does.
11. Removing an admin changes no flag, sign-off or list.
12. A release gives the same record, blocks and luminosities for ever, whatever later happens to flags, runs or accounts.
13. A release is the list of one moment, at which every block in its range was marked and signed for each of its subsystems.
14. Taking `lost` from a release and adding `gained` gives exactly the blocks of today's list.
15. A release is saved whole or not at all, no two have one name, and a refusal leaves its name free.
16. A run has just the blocks of the last recording that was accepted, and today's flags and lists never show a block past its end.
17. Shortening a run leaves the flags of the blocks that stay as they were, signed or not.
18. A request that gives a subsystem's `revision` never overwrites a change to its flags that was made since.
19. No route makes an account an admin before it has joined.
20. Whichever program stores a sign-off, it can be read back as just the flags that it signed.
21. Whichever program stores them, a subsystem's first flags raise its revision.

## Other rules
- If a revision has a block as both good and bad for one subsystem, it's bad. Between revisions, the later one wins, unless it gives a `revision` that isn't the current one.
- A `revision` of null gets 400, and doesn't count as left out. Every subsystem's 400, 403 or 404 comes before any 409 `revised`.
- A block that's been marked can't go back to unmarked.
- A revision that changes no flag of a subsystem leaves that subsystem's `revision` as it was.
- A flag may be revised after it's been signed, and the sign-off stays as it was. The revised flag is unsigned until someone signs it.
- A flag counts in a list before it's signed.
- A flag that's changed back to what was last signed counts as signed again.
- Any member of a crew may sign its flags, whoever set them. Who set a flag isn't recorded.
- An unreadable sign-off, or flags at revision 0, that an earlier version's database took from another program stay as they are. That run can still be flagged and signed, but an unreadable sign-off's page gets 500.
- A revision that has begun may be saved just after its author is taken off the crew.
- A run can gain blocks, which start unmarked even if it once had them. It can lose those after the last one that any subsystem has flagged, and a recording that would drop more is refused whole, even from a coordinator who is on that crew. A crew that has flagged a block which isn't real can mark it bad, which keeps it out of lists. Recording a run leaves its flags, their revisions and its sign-offs alone.
- Runs and subsystems are never deleted or renamed. Accounts are disabled and never deleted, since sign-offs name them.
- A list has to name at least one subsystem, and an unknown name is refused. So is a query with an unknown or empty field, which would otherwise widen the list. A run with no good block is left out.
- Each server builds four lists at a time, which includes a page of `/open-flags`, publishing a release and reading its list or its changes. A request that has waited 30 s for its turn gets 429.
- A release's moment is just before its `published_at`. Crews aren't held up while it's saved, so a flag that's revised in between shows in its changes.
- Only recorded runs can be open, so a number in a release's range that nobody has recorded doesn't stop it. A run that's recorded later shows in its changes once it has a good block.
- `/open-flags` gets 504 after 60 s, as a list does. It sorts names by their bytes.
- Publishing that runs out of time gets 504, and may have been saved if that was just at its end. A retry with its `idempotency-key` waits for a turn too, but gets the first reply in place of 429.
- A list whose blocks all delivered 0 isn't empty, and can be published.
- A release's changes get 422 while today's list is over a list's limits. Its own list can still be read.
- A coordinator or the admin manages only accounts of a lower role, and can give roles up to their own. Neither may flag or sign without being on the crew.
- Making an account an admin gets any 403 or 404 before 409 `not_joined`. An admin whom an earlier version promoted before they joined stays one, and their code still works.
- Coordinators are trusted to say who is who. One can join under the name of someone who hasn't joined, or one that looks like it, and sign in that name. An account that has joined stays when its inviter is disabled or removed.
- Only whoever starts the server can remove an admin, by `REMOVE_ADMINS`. Any admin can be removed, including the last, and becomes a disabled member who keeps their places on crews.
- Each item of `REMOVE_ADMINS` has to be exactly an account's id, so a space or a stray comma stops the server too. A start that's refused for this removes nobody, and adds no admin.
- An account can have 10,000 sign-ins at once. One more ends the one that was used least recently.
- Once a person has joined, nobody else can set their password, since they could then sign in that person's name. Someone who forgets theirs gets a new account, under another name.
- An invitation's code works once, for seven days. Inviting someone again before they've joined ends their earlier code. Whoever holds a code can use it, so put a person on a crew only once they've said that they're in.
- The health check counts a database that doesn't answer in 2 s as lost. After a failover that leaves the old connections silent, the first few checks may still get 503.
