# Good Run List Builder

This HTTP service decides which of a particle detector's data analysts may use. Each run is split into luminosity blocks. Shift crews mark each block good or bad for their subsystem, and sign those flags off at handover. An analyst names the subsystems that a study needs, and gets the intervals of blocks that are good for all of them, with their delivered luminosity. A coordinator can publish such a list as a release, for a paper to cite.

## Starting it
You need Postgres 14 or later, with an empty database.

    stet build
    export DATABASE_URL=postgres://localhost/good_runs
    ADMIN_NAME=admin ADMIN_PASSWORD='choose a long one' tmp/main

It listens on 127.0.0.1:8080, unless you set HOST or PORT. Several copies can share one database.

The examples run in order, in a second terminal that has curl and jq. A line that starts with `#` shows what a call prints. First, the admin invites Ann and puts her on the tracking crew:

    call() { token=$1 method=$2 route=$3; shift 3; curl -s -X $method "127.0.0.1:8080$route" -H "Authorization: Bearer $token" "$@"; }
    log_in() { curl -s 127.0.0.1:8080/login --json "{\"name\": \"$1\", \"password\": \"$2\"}" | jq -r .token; }

    admin=$(log_in admin 'choose a long one')
    code=$(call $admin POST /invitations --json '{"name": "ann"}' | jq -r .code)
    id=$(curl -s 127.0.0.1:8080/join --json "{\"code\": \"$code\", \"password\": \"known only to ann\"}" | jq -r .id)
    ann=$(log_in ann 'known only to ann')
    call $admin POST /subsystems --json '{"name": "tracking"}' | jq -c
    # {"name":"tracking"}
    call $admin PUT /subsystems/tracking/crew/$id

## Daily work
### Recording and flagging a run
A coordinator or an admin records each block's luminosity, and the crew marks the blocks. They're numbered from 1, and an interval includes both ends. If one request calls a block both good and bad, it's bad.

    call $admin PUT /runs/7 --json '{"blocks": [1.5, 1.25, 1.2, 1.1, 0.9]}'
    call $ann PATCH /runs/7/flags --json '{"flags": {"tracking": {"revision": 0, "good": [{"first": 1, "last": 5}], "bad": [{"first": 3, "last": 3}]}}}'

A subsystem's `revision` counts the changes to its flags in a run, from 0. Send the one that `GET /runs/7/flags/tracking` last showed you. If it's no longer current, nothing is saved and you get 409 `revised`, so look again. If you leave it out, the later request wins, and can erase a colleague's bad flag.

To correct, extend or shorten a run, record it again. Dropping a block that any crew has marked gets 409 `fewer_blocks`, but marking it bad keeps it out of lists.

### Signing off at handover
At the end of a shift, the crew looks at what's unsigned, and signs the revision that it saw in each run:

    call $ann GET /subsystems/tracking/unsigned | jq -c '.items[]'
    # {"run":7,"revision":1,"flags":{"good":[{"first":1,"last":2},{"first":4,"last":5}],"bad":[{"first":3,"last":3}]}}
    call $ann POST /runs/7/sign-offs --json '{"subsystem": "tracking", "revision": 1}' | jq -r .signed_by.name
    # ann

If the flags have changed since, that gets 409 `revised`. A sign-off records who signed which flags and when, and never changes. A flag that's revised later has to be signed again, unless it's changed back to what was signed.

### Getting a list
Name the subsystems, with commas between them, and add `first_run` or `last_run` if you like. Flags count even before they're signed. Leave out `.csv` to get JSON, which also has the totals.

    call $ann GET '/good-runs.csv?subsystems=tracking'
    # run,first_block,last_block,luminosity
    # 7,1,2,2.750000
    # 7,4,5,2.000000

## Publishing a release
A flag is open while it's unmarked or unsigned. Once a list has no open flags, a coordinator can publish it:

    call $admin GET '/open-flags?subsystems=tracking&first_run=6&last_run=8' | jq -c .items
    # []
    call $admin POST /releases --json '{"name": "winter-v1", "subsystems": ["tracking"], "first_run": 6, "last_run": 8}' | jq -r .name
    # winter-v1

All four fields are required. It gets 409 `taken` if the name is in use, or else `not_ready` if a flag is open, or else `empty_list` if the list has no block.

A release can't be changed or deleted, so mend a mistake by publishing another. Its runs can still be revised, and its changes compare it with today's list:

    call $ann PATCH /runs/7/flags --json '{"flags": {"tracking": {"revision": 1, "good": [{"first": 3, "last": 3}], "bad": [{"first": 1, "last": 1}]}}}'
    call $ann GET /releases/winter-v1/changes
    # {"was":4.750000,"now":4.450000,"runs":[{"run":7,"was":4.750000,"now":4.450000,"gained":[{"first":3,"last":3}],"lost":[{"first":1,"last":1}]}]}

`was` and `now` are luminosities. A run is shown if its intervals or any interval's luminosity differ.

## Routes
An account is a member, a coordinator or an admin, and each may do what the one before it may. An analyst is a member who is on no crew. No role puts anyone on a crew.

| Route | Who | What it does |
|-|-|-|
| `GET /healthz` | Anyone | Answers 200, or 503 without a database or while shutting down |
| `POST /join`, `/login` | Anyone | Accepts an invitation, or signs in for 24 hours |
| `POST /logout`, `/password` | Members | Ends this sign-in. Takes `old_password` and `password`, ends every sign-in and returns a new token |
| `POST /invitations`, `GET /accounts` | Coordinators | Invites someone, or lists the accounts |
| `PUT /accounts/:id/role` | Coordinators | Sets a `role` |
| `POST /accounts/:id/disable`, `…/enable` | Coordinators | Shuts an account out, or lets it back in |
| `POST /subsystems` | Coordinators | Adds a subsystem |
| `PUT`, `DELETE /subsystems/:name/crew/:id` | Coordinators | Changes a crew |
| `PUT /runs/:number` | Coordinators | Records a run |
| `GET /subsystems`, `/runs`, `/runs/:number` | Members | Shows the crews, the runs, or a run's blocks |
| `PATCH /runs/:number/flags` | The crew | Marks blocks for one or more subsystems |
| `GET /runs/:number/flags/:subsystem` | Members | Shows the flags and their `revision` |
| `GET /subsystems/:name/unsigned` | Members | Shows what's left to sign |
| `POST /runs/:number/sign-offs` | The crew | Signs flags off |
| `GET /runs/:number/sign-offs` | Members | Shows who signed what |
| `GET /good-runs`, `/good-runs.csv`, `/open-flags` | Members | Gives a list, or its open flags |
| `POST /releases` | Coordinators | Publishes a list |
| `GET /releases`, `/releases/:name` | Members | Shows what was published, oldest first |
| `GET /releases/:name/good-runs`, `…/good-runs.csv`, `…/changes` | Members | Gives a release's list or its changes, and takes no query |

Accounts, runs, unsigned flags, open flags, sign-offs and releases come in pages of up to 100. Pass a page's `next` as `after`. To retry flags, a sign-off or a release safely, send an `idempotency-key` header. NOTES.md has the finer rules.

## Limits
Luminosity is an exact decimal with six places, in whichever one unit the experiment uses. Lists, open flags and releases share four turns on each copy of the server. A list of 5,000 runs, with 2,000 blocks and 15 subsystems each, takes about 2 s.

| What | At most | Past that |
|-|-|-|
| Subsystems | 100 | 409 |
| Blocks in a run | 10,000 | 400 |
| A block's luminosity | 1,000,000 | 400 |
| A request's flags | 1 MiB, or about 35,000 intervals | 413 |
| A list or a release | 500,000 intervals, and a total of about 9 trillion | 422, so ask for fewer runs |
| The wait for a turn | 30 s | 429 |
| That wait and the work together | 60 s | 504 |
| Memory for publishing, or for a release's list or changes | 1 GiB | The request fails |

## Removing an admin
No route can disable or demote an admin. Instead, start a copy of the server with their id in `REMOVE_ADMINS`, which takes ids with commas between them. `GET /accounts` and the table `st_member` show the ids. Each admin who's listed becomes a disabled member, and their sign-ins and invitation codes end. If no admin is left, set a new `ADMIN_NAME` and `ADMIN_PASSWORD`.

If their password was stolen, never enable the account, since that password would work again. Look for accounts that the thief joined with or promoted, and check the crews, luminosities and flags.

## What's checked
Run `stet prove --thorough`, and then `stet test --thorough --scripts`.

### Proved
The proofs are about what the server works out in memory, from the rows that it has read.
- **Lists.** A block is listed exactly when every named subsystem marked it good. Intervals are sorted and disjoint, and no two touch. Each luminosity is the sum over its blocks. The whole range is read at one moment, and the JSON and the CSV are made from that list.
- **Recording.** A run gets just the blocks that were recorded, unless that would drop a flagged one, and then nothing changes.
- **Flagging.** Flags are accepted exactly when the run exists, the caller is on each crew, the intervals are in the run and any `revision` is current. Just those flags are set, and a refusal changes nothing.
- **Signing.** A sign-off is accepted exactly when the caller is on the crew, gives the current revision and has something to sign. It names the caller, and covers just the unsigned flags.
- **Every change to a run.** Only a subsystem's crew changes its flags, and its revision rises just when they change. No flag is withdrawn, and if none was past the run's end, none is afterward. What counts as signed stays just what the sign-offs say.
- **Publishing.** A release is made from the list that was asked for, which isn't empty, and a search at the same moment found no open flag.
- **A release's changes.** Given the two lists, just the runs that differ are shown, with just the blocks that were gained and lost.
- **Admins.** The role's route makes an admin only if it's told that the account has joined. Removing one writes only to set a role, disable an account and end invitations.

### Checked at run time
That a list has each run once, and in order, is checked on every call. The database refuses to let any program change a sign-off or a release, sign flags without a matching record from the crew, or change flags without raising their revision. Its owner can still switch that off. The top of src/database.stet lists each of its rules.

### Only tested
- The steps around the proofs are only tested: signing in, roles, looking up crews, reading requests, handing the right values to the proved code, the SQL, and writing replies.
- So is that a valid request for a list or a release succeeds, which refusal a bad request gets, that the search finds every open flag, and that a release is saved whole and given back unchanged.
- So are the pages, the turns and time limits, the health check, invitations, and what removing an admin does.

The tests compare the whole server with a plain model, and try its writes through races, retries and crashes. The scripts in test/ run the largest inputs through the built server. slow/most_runs.py tries 500,000 runs, and has to be run by hand.
