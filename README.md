# Good Run List Builder

An HTTP service on Postgres. Shift crews mark each luminosity block of a run good or bad for their subsystem, and sign their flags off at handover. Analysts name the subsystems that they need, and get the merged intervals that are good for all of them, with the delivered luminosity. A coordinator can publish a list as a release, for a paper to cite.

## Running it
It needs Postgres 14 or later. Build it with `stet build`, and start it on an empty database:

    export DATABASE_URL=postgres://localhost/good_runs
    ADMIN_NAME=admin ADMIN_PASSWORD='choose a long one' tmp/main

It listens on 127.0.0.1:8080, unless you set HOST or PORT. Several copies can share one database. This goes from there to a list, with curl and jq:

    call() { token=$1 method=$2 route=$3; shift 3; curl -s -X $method "127.0.0.1:8080$route" -H "Authorization: Bearer $token" "$@"; }
    log_in() { curl -s 127.0.0.1:8080/login --json "{\"name\": \"$1\", \"password\": \"$2\"}" | jq -r .token; }

    admin=$(log_in admin 'choose a long one')
    code=$(call $admin POST /invitations --json '{"name": "ann"}' | jq -r .code)
    id=$(curl -s 127.0.0.1:8080/join --json "{\"code\": \"$code\", \"password\": \"known only to ann\"}" | jq -r .id)
    call $admin POST /subsystems --json '{"name": "tracking"}'
    call $admin PUT /subsystems/tracking/crew/$id
    call $admin PUT /runs/7 --json '{"blocks": [1.5, 1.25, 1.2, 1.1, 0.9]}'

    ann=$(log_in ann 'known only to ann')
    call $ann PATCH /runs/7/flags --json '{"flags": {"tracking": {"revision": 0, "good": [{"first": 1, "last": 5}], "bad": [{"first": 3, "last": 3}]}}}'
    call $ann POST /runs/7/sign-offs --json '{"subsystem": "tracking", "revision": 1}'
    call $ann GET '/good-runs.csv?subsystems=tracking'

The last call prints:

    run,first_block,last_block,luminosity
    7,1,2,2.750000
    7,4,5,2.000000

## Revising flags from several terminals
Send each subsystem's `revision` with its flags, as above. It's the one that `GET /runs/:number/flags/:subsystem` showed you, and is 0 for a subsystem with no flags. If any that you give isn't the current one, the request gets 409 `revised`, even if it would change no flag, and nothing is saved for any subsystem. Look at the flags again, and then send the new `revision`.

Without `revision`, the later request wins, and a flag that's changed back to what was signed counts as signed again. So a stale terminal that leaves it out can erase a colleague's bad flag, with nothing left open to stop a release.

## Shortening a run
If a run was recorded with too many blocks, record it again with the right ones, which may correct their luminosities too:

    call $admin PUT /runs/9 --json '{"blocks": [2, 3, 9, 9]}'
    call $admin PUT /runs/9 --json '{"blocks": [2, 3.5]}'

The blocks past the new end are dropped, and start unmarked if the run grows again. Flags, their revisions and sign-offs stay as they were. A block that any crew has marked good or bad can't be dropped, signed or not. That gets 409 `fewer_blocks`, which names the last such block, and changes nothing. So shorten a run before anyone flags its extra blocks. After that, their crew can mark them bad, which keeps them out of lists.

## Publishing a release
See what's still unmarked or unsigned, and once nothing is, publish the list under a name:

    call $admin GET '/open-flags?subsystems=tracking&first_run=6&last_run=8'
    call $admin POST /releases --json '{"name": "winter-v1", "subsystems": ["tracking"], "first_run": 6, "last_run": 8}'
    call $ann GET /releases/winter-v1/good-runs.csv
    call $ann GET /releases/winter-v1/changes

All four fields are required, and the name is spelled like a subsystem's. It gets 409 `taken` if a release has that name, or else `not_ready` if any of those flags is open, or else `empty_list` if the list has no block.

A release never changes and can't be deleted, so mend a mistake by publishing another. Its runs can still be revised and corrected, and its changes compare it with today's list, signed or not:

    {"was": 8.85, "now": 8.55, "runs": [{"run": 7, "was": 3.85, "now": 3.55,
      "gained": [{"first": 3, "last": 3}], "lost": [{"first": 1, "last": 1}]}]}

`was` and `now` are luminosities, and 0 for a run that isn't in that list. A run is shown if its intervals or any interval's luminosity differ, so a correction can show one with nothing gained or lost.

## Giving someone a role
Promote a person only once they've said that they're in, since a coordinator could have joined in their name. Making an account an admin before it has joined gets 409 `not_joined`, and changes nothing. The other roles can be given at any time, and go to whoever uses the invitation's code.

## When an admin leaves, or their password is lost or stolen
No route can disable or demote an admin. Instead, start a copy of the server with their id in `REMOVE_ADMINS`, which takes one or more ids with commas between them, and no spaces. `GET /accounts` shows the ids, and so does `select id, name from st_member` if nobody can sign in.

    REMOVE_ADMINS=$eve_id tmp/main
    REMOVE_ADMINS=$eve_id,$admin_id ADMIN_NAME=fresh ADMIN_PASSWORD='choose another one' tmp/main

Before it serves a request, each of those admins becomes a disabled member. Their sign-ins end on every copy, and so do the invitation codes that they made. Their sign-offs, flags and places on crews stay. If an item isn't an account's id, nobody is removed, and the server names the item and exits.

- **They've left.** Remove them. A coordinator can later enable the account, which gives back its password, but no role, sign-in or code.
- **Their password is lost.** Remove them, and invite the person again under another name.
- **Their password is stolen.** Do the same, and never enable the old account, since the thief's password would work again. Accounts that the thief has joined with or promoted stay, so look through `GET /accounts`, remove any such admin and disable the rest. Check the crews, luminosities and flags too.
- **No admin is left.** Set a new `ADMIN_NAME` and `ADMIN_PASSWORD`, in the same start or a later one. A name that's been used before brings nobody back. If the name is taken or the password is too weak, the server still starts, so check that you can sign in.

A listed account that isn't an admin is left alone, so the setting may stay. But take an id out before you make that account an admin again, or the next start removes them.

## Routes
Every account may read runs, flags, lists and releases, so an analyst is a member who is on no crew. Blocks are numbered from 1, and an interval includes both of its ends.

| Route | Who | What it does |
|-|-|-|
| `GET /healthz` | Anyone | Answers 200, or 503 while the database can't be reached or the server is shutting down |
| `POST /join`, `POST /login` | Anyone | Takes an invitation's `code` and a `password`. Takes a `name` and `password`, and returns a bearer `token` that lasts 24 hours |
| `POST /logout`, `POST /password` | Members | Ends this sign-in. Takes `old_password` and `password`, ends every sign-in and returns a new token |
| `POST /invitations`, `GET /accounts` | Coordinators | Takes a `name`, and returns a `code` to hand over. Lists the accounts |
| `PUT /accounts/:id/role` | Coordinators | Sets `role` to `member`, `coordinator` or, once the account has joined, `admin` |
| `POST /accounts/:id/disable`, `…/enable` | Coordinators | Shuts an account out, or lets it back in |
| `POST /subsystems` | Coordinators | Adds a subsystem with this `name` |
| `PUT`, `DELETE /subsystems/:name/crew/:id` | Coordinators | Puts a member on a crew, or takes them off it |
| `PUT /runs/:number` | Coordinators | Records, extends, shortens or corrects a run. `blocks` has each block's delivered luminosity |
| `GET /subsystems`, `/runs`, `/runs/:number` | Members | Shows the crews, the runs, or a run's blocks |
| `PATCH /runs/:number/flags` | The crew | Marks intervals `good` or `bad` for one or more subsystems, all or nothing. Gets 409 if a subsystem's flags have changed since its optional `revision` |
| `GET /runs/:number/flags/:subsystem` | Members | Shows the good, bad, unmarked and unsigned blocks, and their `revision` |
| `GET /subsystems/:name/unsigned` | Members | Shows what's left to sign at handover, in every run |
| `POST /runs/:number/sign-offs` | The crew | Signs a `subsystem`'s unsigned flags, or gets 409 if they've changed since that `revision` |
| `GET /runs/:number/sign-offs` | Members | Shows who signed which flags, and when |
| `GET /good-runs`, `/good-runs.csv` | Members | The list for `subsystems=a,b`, with an optional `first_run` and `last_run`. The JSON has a luminosity for each interval, each run and the whole list |
| `GET /open-flags` | Members | Takes a list's query. Shows each recorded `run` and named `subsystem` that has `unmarked` or `unsigned` blocks, even if its crew never touched the run |
| `POST /releases` | Coordinators | Freezes the list for `subsystems` from `first_run` to `last_run`, under a `name` |
| `GET /releases`, `/releases/:name` | Members | Shows what was published, by whom and when, oldest first |
| `GET /releases/:name/good-runs`, `…/good-runs.csv`, `…/changes` | Members | The frozen list, or how today's differs from it. These take no query |

Accounts, runs, unsigned flags, open flags, sign-offs and releases come in pages of up to 100. Pass a page's `next` as `after`. To retry a revision, a sign-off or a release safely, send it with an `idempotency-key` header.

Luminosity is an exact decimal with six places, in whichever one unit the experiment uses, and up to 1,000,000 for a block. There can be 100 subsystems, and 10,000 blocks in a run. A revision can be up to 1 MiB, which is about 35,000 intervals. A list of over 500,000 intervals, or with a total over about 9 trillion, gets 422, so ask for it in ranges of runs. One that isn't ready in 60 s, counting its wait for a turn, gets 504. A list of 5,000 runs, with 2,000 blocks and 15 subsystems each, takes about 2 s. `/open-flags` shares the lists' four turns, and like them gets 429 if none is free in 30 s, and 504 after 60 s. A page of it takes no longer for those before it. Publishing, a release's list and its changes have all of a list's limits, and publishing takes about a third longer than the list. The changes of a release with 500,000 runs can take over 256 MiB of memory, so each of those requests may use 1 GiB.

## What's checked
### Proved
The proofs are about what the server works out in memory. The steps before and after that are only tested:
- Signing in, checking the caller's role, and looking up their name and crews.
- Reading a request, and handing the right run, blocks, flags or range to the proved code.
- The SQL: that it finds the right rows, and that a run is locked, loaded and saved just as the proved code left it.
- Writing the reply.

**Lists.** In any list that's given, going by the rows that were read:
- A block is in a run's intervals exactly when every subsystem that was named marked it good, and never when one marked it bad.
- The intervals are sorted and disjoint, and no two touch.
- The luminosity of each interval and of each run is the sum over its blocks, and the list's total is the sum over its runs.
- It has every run that was read and has a good block, and no other. Reading covers the whole range, and sees the database at one moment.
- The JSON has that list, and the CSV has one line for each of its intervals.

That a list has each run once, and in order, is checked on every call. That a valid request gets its list, and isn't refused, is only tested. The same goes for publishing and for a release's changes.

**Publishing:**
- A release is made from the list for its subsystems and runs, and has at least one block.
- A search for open flags found none, at the same moment as that list was read.
- No other route adds a release.

That the search finds every unmarked or unsigned block is only tested. So is that a release's list is saved whole, and is given back unchanged.

**A release's changes,** given its list and today's:
- `gained` has just the blocks that only today's list has, and `lost` those that only the release has. So taking `lost` from the release and adding `gained` gives today's blocks.
- `gained` and `lost` are each sorted, and no two intervals in either touch.
- A run is shown exactly when its intervals or their luminosities differ, once and in order. `was` and `now` are the two lists' luminosities.
- Today's list is read at one moment, for the release's own subsystems and runs.

That the route compares those two lists, and no others, is only tested.

**Recordings, revisions and sign-offs:**
- A recording is accepted exactly when it doesn't shorten the run, or no flag lies past the new end. The run then has just the blocks that were recorded.
- A refused recording changes nothing, and no recording changes a flag, a revision number or what's signed.
- A revision is accepted exactly when the run exists, the caller is on the crew of each subsystem that it names, each interval is in the run, and each `revision` that it gives is the current one. It then sets just the flags that it names. A refused one changes nothing. Which refusal it gets is only tested.
- A sign-off is accepted exactly when the caller is on the crew, gives the current revision number, and there's something to sign. It covers just the flags that were unsigned.
- A subsystem's flags read back from the text that they're stored as. For one run, they're shown as they are, with their revision number and with those that are unsigned.

The pages of sign-offs, of open flags and of what's left to sign are only tested.

**Every change to a run,** including those of routes that are added later:
- A marked block never goes back to unmarked, and a recorded run keeps at least one block.
- If no flag was past the run's end, none is afterward. So no flagged block is dropped.
- A subsystem's flags, and which of them are signed, change only if the caller was found on its crew in the same transaction.
- A subsystem's revision number goes up by one when its flags are first set or change, and otherwise stays the same.
- Only a sign-off changes what counts as signed, and it adds one record, which names the caller.
- What counts as signed is just what a subsystem's sign-offs say, read in order. That's true of a new run, and each change keeps it true.

**Making an admin:**
- No code sets a role but the role's route, and the removal of an admin, which only makes them a member.
- That route succeeds in making an admin only if its lookup says that the account has joined, and the lookup says so only if the accounts library did.

That the route is handed its own lookup's answer, that a refusal undoes the change, and that someone who has joined can be promoted are only tested.

**Removing an admin** writes to the database only to set a role, disable an account and end invitations. Whom it removes, and what those three writes do, are only tested.

### Checked at run time
The database refuses these, from this program or another:
- An update, a delete or a `TRUNCATE` of sign-offs or releases.
- A second release with the same name.
- A sign-off whose signer isn't on that crew as it's made, or has another name.
- A sign-off that isn't for the current revision, has a flag that isn't then signed, or names one that was signed already.
- A sign-off that couldn't be read back, since its flags have a letter other than `g`, `b` or `-`, or its time is outside the years 1 to 9999.
- A change to what's signed without a sign-off that names just those blocks.
- A change to flags that doesn't raise their revision, including deleting them or moving them to another run or subsystem.
- A subsystem's first flags at revision 0, or a first revision below 0.

These are triggers and constraints, so the database's owner can still drop or disable them, or drop the table. They don't check or repair rows that were stored before they were added. They can't tell which member of a crew another program acts for, and don't check a release that it adds or a run that it shortens.

### Only tested
- A plain model of the spec is compared with the whole server, after drawn corrections, revisions, sign-offs and changes of crew in three runs. That covers every interval and luminosity in both formats, ranges of runs, what's left to sign, open flags and who signed what. Another run of it covers which releases are refused, and the lists and changes of the rest. A third shortens and extends a run between its flags and sign-offs, and a fourth revises from terminals that haven't seen the latest flags.
- A revision, a sign-off or a release is saved as one unit through races, retries and crashes. Of a shortening and a racing flag for a block that it drops, just one is saved. So is just one of two racing changes that give the same `revision`.
- A list of many runs shows one moment, while their flags and luminosities are changed. So do a release and its changes, while flags are.
- The pages of open flags have each item once, and none looks through the runs before it.
- A release gives the same record, JSON and CSV after its runs are revised and corrected, and its publisher is removed.
- Four lists are built at a time, one that has waited 30 s gets 429, one that takes 60 s gets 504, and a crew isn't kept waiting by them. Open flags and releases share those turns, and a release holds one until it's saved.
- Who may call each route, and the rules for accounts, sign-ins and invitations, including that a code ends when its inviter is disabled or demoted, and that an account can be made an admin only after it has joined. Passwords, tokens and codes aren't stored or logged as text.
- A removed admin's password, tokens and codes stop working, on every copy, through races and crashes. Enabling them gives back only the password. Their flags, sign-offs and the lists stay as they were.
- The health check gets 503 within 3 s while the database is down or hangs, and 200 once it's back.
- test/largest.py runs the largest run, shortening, list and release through two copies of the built server, races stale terminals across them, and starts a third with the longest `REMOVE_ADMINS`. test/paging.py follows 300 pages of open flags, and times the first against the last. slow/most_runs.py, which the gate doesn't run, publishes and compares a list of 500,000 runs, and times a crew's revisions during sixty calls for open flags.
