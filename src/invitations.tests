// Which codes still work, after their inviters' accounts have changed, and what they can open.

import tasks
import server/scenarios
import ./helpers {
  add_coordinator, refusal, set_role, signed_in, try_invite, try_join, try_login, try_set_role,
  with_server,
}

with scenarios

type Inviter = ann | bo
type Guest = cy | di | ed

type Step =
  | invite(Inviter, Guest)
  | promote(Inviter)
  | demote(Inviter)
  | disable(Inviter)
  | enable(Inviter)

data Standing { is_coordinator: Bool = true, is_disabled: Bool = false }

fn Standing.may_invite(self) -> Bool { @is_coordinator and not @is_disabled }

data Code { text: Text, inviter: Inviter, guest: Guest, is_open: Bool = true }

test "a code works exactly when it's the latest, and its inviter has been able to invite ever since" (
  steps: [Step; 5],
) {
  set_time_limit(5m)
  with_server(() => {
    admin = signed_in("admin")
    var people = Inviter.all.map(inviter => add_coordinator(admin, inviter.name))
    var standings = [Standing {}, Standing {}], codes = List<Code>()
    opening: List<Step> = [:invite(:ann, :cy), :invite(:bo, :di)]
    for step in opening + steps[..] {
      match step {
        :invite(inviter, guest) => {
          reply = try_invite(people[Int(inviter)].client, guest.name)
          expect (reply.status() == 201) == standings[Int(inviter)].may_invite()
          if reply.status() != 201 { continue }
          for edit code in codes {
            if code.guest == guest { code.is_open = false }
          }

          codes.push(Code { text: reply.text_at("code"), inviter, guest })
        }
        :promote(inviter) | :demote(inviter) => {
          role = if step is :promote(_) { "coordinator" } else { "member" }
          set_role(admin, people[Int(inviter)].id, role)
          standings[Int(inviter)].is_coordinator = step is :promote(_)
        }
        :disable(inviter) => {
          expect admin.post("/accounts/{people[Int(inviter)].id}/disable", "").status() == 204
          standings[Int(inviter)].is_disabled = true
        }
        :enable(inviter) => {
          expect admin.post("/accounts/{people[Int(inviter)].id}/enable", "").status() == 204
          standings[Int(inviter)].is_disabled = false
          people[Int(inviter)].client = signed_in(inviter.name)
        }
      }

      for edit code in codes {
        if not standings[Int(code.inviter)].may_invite() { code.is_open = false }
      }
    }

    for code in codes {
      expect try_join(code.text, "a guest's password").status()
        == if code.is_open { 200 } else { 403 }
    }

    for guest in Guest.all {
      has_joined = codes.any(code => code.guest == guest and code.is_open)
      expect try_login(guest.name, "a guest's password").status()
        == if has_joined { 200 } else { 401 }
    }
  })
}

test "an invitation that races with its inviter's dismissal is refused or ended" {
  set_time_limit(5m)
  is_demoted = each(true, false)
  with_server(() => {
    admin = signed_in("admin")
    ann = add_coordinator(admin, "ann")
    replies = simulate(only: [], () => tasks.map_index(2, i => {
      if i == 0 { return try_invite(ann.client, "cy") }
      if is_demoted {
        return admin.put("/accounts/{ann.id}/role", `{"role":"member"}`)
      }

      admin.post("/accounts/{ann.id}/disable", "")
    }))

    expect replies[1].status() == 204
    if replies[0].status() == 201 {
      expect try_join(replies[0].text_at("code"), "cy's password").status() == 403
    } else {
      expect replies[0].status() == if is_demoted { 403 } else { 401 }
    }
  })
}

// ## Becoming an admin

test "a coordinator's code doesn't open an admin's account" {
  with_server(() => {
    admin = signed_in("admin")
    cy = add_coordinator(admin, "cy").client
    invited = try_invite(cy, "dan")
    dan = invited.text_at("id")
    expect refusal(try_set_role(admin, dan, "admin")) == "409 not_joined"
    expect try_set_role(cy, dan, "admin").status() == 403
    expect try_set_role(admin, "nobody", "admin").status() == 404
    expect admin.get("/accounts").text_at("items.2.role") == "member"

    set_role(admin, dan, "coordinator")
    expect try_join(invited.text_at("code"), "dan's password").text_at("role") == "coordinator"
    set_role(admin, dan, "admin")
    expect try_login("dan", "dan's password").text_at("role") == "admin"

    eve = try_invite(admin, "eve").text_at("id")
    expect refusal(try_set_role(admin, eve, "admin")) == "409 not_joined"
  })
}

type Role = member | coordinator | admin
type Manager = the_admin | a_coordinator
type AccountStep = invite(Manager) | give_role(Manager, Role) | join | disable | enable

test "an account becomes an admin exactly when the admin asks, once it has joined" (
  steps: [AccountStep; 6],
) {
  set_time_limit(5m)
  with_server(() => {
    admin = signed_in("admin")
    managers = [copy admin, add_coordinator(admin, "cy").client]
    var invited = try_invite(managers[1], "dan"), has_joined = false, is_admin = false
    dan = invited.text_at("id")
    for step in steps[..] + [:give_role(:the_admin, :admin)] {
      before = admin.get("/accounts")
      match step {
        :invite(manager) => {
          again = try_invite(managers[Int(manager)], "dan")
          if again.status() == 201 { invited = again }
        }
        :give_role(manager, role) => {
          reply = try_set_role(managers[Int(manager)], dan, role.name)
          if role == :admin {
            if manager == :a_coordinator or is_admin {
              expect reply.status() == 403
            } else if has_joined {
              expect reply.status() == 204
              is_admin = true
            } else {
              expect refusal(reply) == "409 not_joined"
              expect admin.get("/accounts").body == before.body
            }
          } else if manager == :the_admin {
            expect reply.status() == if is_admin { 403 } else { 204 }
          }
        }
        :join => if try_join(invited.text_at("code"), "dan's password").status() == 200 {
          has_joined = true
        }
        :disable => _ = admin.post("/accounts/{dan}/disable", "")
        :enable => _ = admin.post("/accounts/{dan}/enable", "")
      }

      expect (admin.get("/accounts").text_at("items.2.role") == "admin") == is_admin
    }
  })
}

test "a promotion that races with joining never has the code open an admin's account" {
  set_time_limit(5m)
  with_server(() => {
    admin = signed_in("admin")
    invited = try_invite(admin, "dan")
    (joined, promoted) = simulate(
      only: [],
      () => tasks.all(
        () => try_join(invited.text_at("code"), "dan's password"),
        () => try_set_role(admin, invited.text_at("id"), "admin").status(),
      ),
    )

    expect joined.text_at("role") == "member"
    expect (promoted, try_login("dan", "dan's password").text_at("role")) is (204, "admin")
      | (409, "member")
  })
}
