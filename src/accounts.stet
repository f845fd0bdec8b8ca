// Accounts, and signing in at a terminal. Each person chooses their own password, and nobody else
// can set it afterward, since whoever could would be able to sign flags off in their name.

import error
import json { Json }
import server/account { Password }
import server/auth
import server/db { Page, Tx }
import server/http { Anyone, NoLimit, Request, Response, SignedIn, Staff }
import server/members
import server/members_sql
import server/owned
import server/password_reset
import server/verbs { Verbs }
import ./access { Role, account_settings }
import ./invitations

pub fn add_routes(edit router: http.Router<Text>) {
  // These hash a password, so they get a longer time limit. The library limits their rate.
  router.with(members.slow, group => {
    group.write("POST /join", join)
    group.write("POST /login", log_in)
    group.write("POST /password", change_password)
  })

  router.write("POST /logout", log_out)

  // A code is never stored, so a retry can't be sent the same one. It gets a new one.
  router.change("POST /invitations", invite, key: :ignored)
  router.read("GET /accounts", list)
  router.change_after("PUT /accounts/:id/role", look_up_account, set_role)
  router.change("POST /accounts/:id/disable", disable)
  router.change("POST /accounts/:id/enable", enable)
}

// ## A person's own account

data Joining is Json { code: Text, password: Password }

fn join(_: Anyone<NoLimit>, request: Request, joining: Joining) -> Response {
  password_reset.finish(request, joining.code, joining.password, account_settings, (tx, member) => {
    invitations.check_open(edit tx, member.id)
    respond_with_account(edit tx, member)
  })
}

fn log_in(_: Anyone<NoLimit>, request: Request) -> Response {
  members.log_in(request, members.login_in(request, "name"), account_settings, respond_with_account)
}

data PasswordChange is Json { old_password: Password, password: Password }

fn change_password(caller: SignedIn<Text>, request: Request, change: PasswordChange) -> Response {
  members.new_password(
    request, caller, change.old_password, change.password, account_settings, respond_with_account,
  )
}

fn log_out(caller: SignedIn<Text>, request: Request) -> Response {
  members.log_out(request, caller, account_settings)
}

data Account is Json { id: Text, name: Text, role: Role, has_joined: Bool, is_disabled: Bool }

fn account_of(member: members.Member) -> Account {
  Account {
    id: member.id,
    name: member.name,
    role: access.role_with_rank(member.role),
    has_joined: not member.invited,
    is_disabled: member.disabled,
  }
}

fn respond_with_account(edit _tx: Tx, member: members.Member) -> Response {
  http.json(200, json.encode(account_of(member)))
}

// ## What coordinators do to accounts of a lower rank

data Invitation is Json { name: Text }

fn invite(staff: Staff<Text>, edit tx: Tx, invitation: Invitation) -> Response {
  code = auth.new_token()
  member = password_reset.invite_by_hand(
    edit tx,
    invitation.name,
    code,
    members.as_staff(staff),
    account_settings,
  )
  invitations.record(edit tx, staff, member.id)
  http.json(201, json.encode(account_of(member))).with_token("code", code)
}

fn list(_: Staff<Text>, paging: owned.Wanted<100>) -> Page<Account> {
  wanted = paging.page()
  found = members_sql.list(wanted.after else "", wanted.limit)
  Page { items: found.items.map(account_of), next: found.next }
}

data NewRole is Json { role: Role }

data RoleChange { id: Text, role: Role, has_joined: Bool }

// The library can't show an account inside a transaction. Looking first is safe, since nobody who
// has joined goes back to being invited.
fn look_up_account(_: Staff<Text>, _key: http.CallKey, id: Str, new: NewRole) -> RoleChange {
  claim if succeeds { result.id == id and result.role == new.role }
  claim if succeeds and result.has_joined {
    any members_sql.get(asked) returned some(member) { asked == id and not member.invited }
  }

  has_joined = members_sql.get(id) is some(member) and not member.invited
  RoleChange { id, role: new.role, has_joined }
}

fn set_role(staff: Staff<Text>, edit tx: Tx, change: RoleChange) {
  // An account is only saved as an admin if it was found to have joined.
  claim if succeeds and change.role == :admin { change.has_joined }
  claim before members.set_role(_, changed, rank, _, _) {
    changed == change.id and rank == change.role.rank
  }

  RoleChange { id, role, has_joined } = change
  members.set_role(edit tx, id, role.rank, members.as_staff(staff), account_settings)

  // Whoever holds the invitation's code could take the account, and no route removes an admin. The
  // library's own refusals come first, and this one rolls its change back.
  if role == :admin and not has_joined {
    fail error.conflict("Only someone who has joined can be made an admin.", code: "not_joined")
  }

  if role.rank < Role.coordinator.rank {
    invitations.end_all_from(edit tx, access.invitations_for_staff(staff), id)
  }
}

// An account is never removed, because its sign-offs name it.
fn disable(staff: Staff<Text>, edit tx: Tx, id: Str) {
  members.disable(edit tx, id, members.as_staff(staff), account_settings)
  invitations.end_all_from(edit tx, access.invitations_for_staff(staff), id)
}

fn enable(staff: Staff<Text>, edit tx: Tx, id: Str) {
  members.enable(edit tx, id, members.as_staff(staff), account_settings)
}
