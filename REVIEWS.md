# Reviews

## 2027-01-07, at 3f1b7cf
### Bugs
**1. Paging through `/open-flags` takes minutes, and each page is slower than the one before.**
- Input: README's example size, made through the API. Record 5,000 runs of 2,000 blocks, with different luminosities in each. Have 15 subsystems mark every block good, and sign nothing. Call `GET /open-flags?subsystems=…` for all 15, and pass each `next` as `after`, as README says, until there's none.
- Right answer: the 750 pages in seconds. The list for the same query takes 1.8 s, and the same 75,000 items take 6 s from `/subsystems/:name/unsigned`. `/open-flags` itself gives them in 7 s, if the caller also raises `first_run` to each page's last run.
- What it did: 677 s, with no other caller and fresh table statistics. Page 1 took 0.01 s, page 301 took 0.7 s and page 750 took 1.9 s, and each holds one of the lists' four turns. With one subsystem, the 50 pages took 41 s.

**2. The database lets another program add a subsystem's first flags without raising its revision.** This is minor, since no route does it.
- Input: record run 40 with three blocks. Ann reads `/runs/40/flags/calo`, which has revision 0 and nothing marked. In psql, run `insert into flag_sheet values (40, 'calo', 0, 'ggg')`. Ann then signs calo for revision 0.
- Right answer: the insert is refused. README says that the database refuses "a change to flags that doesn't raise their revision", from any program, and by rule 6 a sign-off covers just the flags that the signer saw.
- What it did: it took the insert, and showed blocks 1 to 3 as good, still at revision 0. Ann's sign-off got 201, and names her for good as the signer of three flags that she hadn't seen.

### For the owner to decide
README.md or NOTES.md names each of these gaps, or the rule that leads to it. I tried each.
- **A run can't be shortened past a flag** (the open question in NOTES.md). A run of 1, 1, 1, 50, 50 has only three real blocks, and a crew marks 1 to 5 good, unsigned. Recording 1, 1, 1 gets 409 `fewer_blocks`, and the list still has 103. The ticket makes no such exception, and marking a whole run good is an ordinary thing to do.
- **A coordinator can become an admin.** A coordinator invites dan and keeps the code, and the admin makes dan an admin before he joins. The coordinator's code then opens an admin's account, which only a restart can remove. NOTES.md warns of this for crews, but not for roles.
- **A coordinator can sign in another's name.** The admin invites eve and puts her on a crew. A coordinator invites her again, joins with the new code, and signs as `eve`. A coordinator can also sign as `аnn`, with a Cyrillic first letter, beside the real `ann`.
- **Any coordinator can undo a stolen admin's lockout.** After `REMOVE_ADMINS`, enabling the account lets the old password sign in, and flag for the account's crews. Only README warns against it.
- **A sign-off doesn't cover luminosities.** A signed run of 103 was recorded again as 45, and was published at 45 with no new sign-off. No route shows the earlier values. Corrections that cancel within an interval (9, 9 to 10, 8) don't show in a release's changes.
- **A run that's recorded under a wrong number stays.** It can be cut to one block, but a release that spans it gets `not_ready` until each of its crews has marked and signed that block.
- **A release's changes can become unreadable.** Once today's list for its range passes 500,000 intervals they get 422, "Ask for fewer runs at a time", though the route takes no range. Its own list still reads.
- **Another program can store flags past a run's end.** With `ggggg` inserted for a run of three blocks, its flags show 1 to 5 as good, against rule 16. The list stops at block 3.

### Tried, with nothing found
All on the built server and Postgres.
- A stranger, a bad token and an analyst on the members', crews' and coordinators' routes. Roles, repeated invitations, odd names, 200 sign-ins, and `REMOVE_ADMINS` from a second copy.
- Odd decimals, the highest run number, repeated and misspelled fields in bodies and queries, subsystems named `null` and `-`, and bad page cursors.
- Repeats with an `idempotency-key`, including after a refusal, after leaving the crew, and with another run or body.
- 1,200 revisions and sign-offs from 60 callers at once. Then 3,020 revisions, sign-offs and releases with retries, through 25 `kill -9`s. Each was saved once.
- Full pages of 10,000-interval items, and rushes of 20 to 60 large reads, during which a crew's revision took at most 0.3 s. With the four turns held, `/open-flags` got 429 after 30 s.
- Updating, deleting and truncating sign-offs, releases and flags from psql.

## 2027-01-07, a second look, at 74c31aa
The code is the same as above, so those two bugs still stand. I found no new bug that a route can cause.

### Bugs
**3. The database takes a sign-off whose flags are unreadable, and that run's sign-offs can never be listed again.** This is minor, since only another program can do it.
- Input: record run 53 with three blocks. Ann marks 1 to 3 good for calo, which is revision 1. In psql, with her id:

      begin;
      update flag_sheet set signed = marks where run_number = 53;
      insert into sign_off (run_number, subsystem, revision, marks, signer_id, signer_name)
        values (53, 'calo', 1, '___', 'ANN_ID', 'ann');
      commit;

- Right answer: the commit is refused, as it is with `ggb` or `GGG`. README says that the database refuses a change to what's signed without a sign-off that names just those blocks, and by rule 7 the sign-offs give just what counts as signed.
- What it did: it committed. The three flags count as signed, and a release of the run got 201. `GET /runs/53/sign-offs` gets 500, so Ann's later, proper sign-off of that run can't be listed either. The database refuses to delete the row.

### For the owner to decide
I tried each of these.
- **A stale terminal can erase a bad flag, and nobody has to sign for it.** Ann marks 1 to 3 good and signs. Bob marks 2 bad. Ann, who hasn't seen that, sends "1 to 3 good" again. Block 2 is now good and counts as signed, `/open-flags` is empty, and a release includes it. Only the revision number shows that anything happened. That follows from three lines of NOTES.md: the later revision wins, a flag that's changed back is signed, and who set a flag isn't recorded. A crew can't guard against it, since a `revision` in the body gets 400, and `If-Match` is ignored.
- **Withdrawing a signed flag in psql leaves a run that can't be signed.** An operator might try that after 409 `fewer_blocks`. With `ggg` signed, `update flag_sheet set marks = 'gg', revision = 2` is accepted, and so is shortening the run to two blocks. `/open-flags` then has an item with nothing unmarked or unsigned, and publishing gets `not_ready`. The crew's sign-off gets 500, even after another revision. NOTES.md says that a marked block can't go back to unmarked, but README doesn't say that the database refuses it.
- **Changing a coordinator's password leaves their invitation codes working.** A code that was made before `POST /password` still joined afterward. So someone who had used a coordinator's open terminal keeps a way in for seven days. Rule 9 ends codes only when the inviter is disabled or demoted.

One slip in README: followed in order, its example of publishing gets `not_ready`, since the example of shortening leaves run 8 unmarked. The first example prints just what it says.

### Tried, with nothing found
All on the built server and Postgres 15.
- Disabling or demoting a coordinator while the body of a recording, an invitation or a release is still arriving. The same, and logging out, while a release's list is being read. Taking a signer off the crew while the sign-off waits. Each was refused.
- 2,880 revisions, sign-offs and releases with retries, while the database ended every connection 23 times. Each was saved once. SIGTERM while publishing.
- Retrying a release with its key after 429, 504 and `not_ready`, and a sign-off of 10,000 intervals. The four turns come free when their callers hang up.
- Races for one release name, one key, one invitation code, a run's first recording, and the hundredth subsystem across four copies. Four copies starting at once on an empty schema.
- Upgrading the data of the first version that landed, with the old copy still running. `pg_dump` and `pg_restore`.
- 5,000 runs of 2,000 blocks, with 75,000 sign-offs from 16 callers. None was refused, and the list's and the release's totals match a sum worked out separately.
- A total of exactly 9,223,372,036,854.775807 as a list, a release and its changes. One millionth more gets 422.
- 100 subsystems with 40-letter names in one query, revision and release. 100 revisions of that 10,000-block run at once were all saved, the last after 8.6 s.
- Twelve releases of 500,000 intervals at once, and one's CSV read steadily at 60 KB/s.
- Ids in other spellings, NUL in names and cursors, and intervals at the ends of 64 bits.
