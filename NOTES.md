# Notes

## Open questions
- **May a flag be revised after it's been signed off?** The spec says that the record of a sign-off never changes, and also that flags get revised. Here the flag may be revised, since otherwise a fault that's found after the handover could never keep its blocks out of a list. The sign-off stays as it was, with the flags that it signed, and the revised flag is unsigned until someone signs it.
- **Does a flag count before it's signed off?** Here it does, since the spec says "exactly when every required subsystem marked it good".
- **Are coordinators trusted to say who is who?** Here they are. Whoever invites someone sees the code, and any coordinator can get a fresh one for a member who hasn't joined. So a coordinator can join under that name, or one that looks like it, put the account on a crew and sign in its name. An account that has joined stays when its inviter is disabled. The alternative is to mail the codes, or to use the laboratory's own sign-in.
- **How is an admin removed?** Here they can't be. An admin can make another, and nobody can disable or demote either, even after they've left or their password is stolen. The alternative is a higher role that only whoever starts the server can give.
- **Should taking someone off a crew stop a revision that they've already begun?** Here it doesn't, so that revision may be saved just after the removal is answered. The alternative is to have a removal wait for their revisions.

## Rules that must always hold
1. A block is in my list exactly when every subsystem that I asked for has marked it good. A block that's bad or unmarked for one of them is never in it.
2. The intervals of a run are sorted and disjoint, and no two touch.
3. The luminosity that I'm given is exactly the sum over the blocks in my list.
4. A revision of a run is saved whole or not at all, and never loses another that's made at the same time.
5. Only a subsystem's crew changes its flags or signs them off.
6. A sign-off says who signed, covers just the flags that they saw, and never changes afterward.
7. A flag counts as signed only through a sign-off. A subsystem's sign-offs in a run, read in order, give just what counts as signed.
8. My list shows the flags and luminosities of one moment, however many runs it has.
9. An invitation's code stops working for good when whoever made it is disabled or is no longer a coordinator. The person can be invited again.

## Other rules
- If a revision has a block as both good and bad for one subsystem, it's bad. Between revisions, the later one wins.
- A block that's been marked can't go back to unmarked.
- A revision that changes no flag of a subsystem leaves that subsystem's `revision` as it was.
- A flag that's changed back to what was last signed counts as signed again.
- Any member of a crew may sign its flags, whoever set them. Who set a flag isn't recorded.
- A run can gain blocks, which start unmarked, but can't lose any. Correcting its luminosity leaves its flags and sign-offs alone.
- Runs and subsystems are never deleted or renamed. Accounts are disabled and never deleted, since sign-offs name them.
- A list has to name at least one subsystem, and an unknown name is refused. So is a query with an unknown or empty field, which would otherwise widen the list. A run with no good block is left out.
- Each server builds four lists at a time. A request that has waited 30 s for its turn gets 429.
- A coordinator or the admin manages only accounts of a lower role, and can give roles up to their own. Neither may flag or sign without being on the crew.
- An account can have 10,000 sign-ins at once. One more ends the one that was used least recently.
- Once a person has joined, nobody else can set their password, since they could then sign in that person's name. Someone who forgets theirs gets a new account, under another name.
- An invitation's code works once, for seven days. Inviting someone again before they've joined ends their earlier code. Whoever holds a code can use it, so put a person on a crew only once they've said that they're in.
