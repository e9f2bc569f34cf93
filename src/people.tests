import tasks
import test_tabs { open_tab }
import server/rules
import server/saved_state
import server/scenarios { TestClient, anonymous, checkpoint, kill, start }
import ./account { mailed_code, signed_in }
import ./main { play, restart }
import ./people
import ./reset
import ./roles { Role }
import ./sample
import ./state

// Returns the code in the invitation's link.
fn send_invitation(head: TestClient, name: Str, role: Role = :teacher) -> Text {
  since = checkpoint()
  head.send(Server.people.invite(name, "{name}@example.com", role))
  mailed_code(name, since)
}

// Uses a link, and returns whether it worked.
fn accept(code: Str) -> Bool {
  anonymous().post_call(Server.reset.set_password(code, "a-password")).status() == 200
}

// Returns someone who has accepted the head's invitation, and their account's id.
pub fn invited(name: Str, role: Role = :teacher) -> (TestClient, Text) {
  head = signed_in("admin")
  expect accept(send_invitation(head, name, role))
  (signed_in(name), id_of(head, name))
}

pub fn id_of(staff: TestClient, name: Str) -> Text {
  everyone = staff.send(Server.people.list())
  copy (everyone.first_where(it => it.email == "{name}@example.com") else panic("not listed")).id
}

test "a head invites another, demotes them, and disables them" with scenarios, test_tabs {
  play(() => {
    (office, since) = (signed_in("admin").open_tab("/account"), checkpoint())
    office.click("Account")
    office.click("People")
    office.type("Their name", "ann")
    office.type("Their email", "ann@example.com")
    office.type("Their role", "head")
    office.click("Invite")
    expect accept(mailed_code("ann", since))

    ann = signed_in("ann")
    expect ann.send(Server.people.list()).size == 2
    office.click("Make ann@example.com teacher")
    expect ann.send(Server.people.list()) fails e and e.kind is :forbidden
    office.click("Disable ann@example.com")
    expect ann.send(Server.people.list()) fails e and e.kind is :signed_out
  })
}

test "a teacher can't invite anyone, give a role or disable a colleague" with scenarios {
  play(() => {
    ((ann, ann_id), (_, bo_id)) = (invited("ann"), invited("bo"))
    inviting = Server.people.invite("cy", "cy@example.com", :teacher)
    expect ann.send(inviting) fails e and e.kind is :forbidden
    expect ann.send(Server.people.set_role(ann_id, :head)) fails e and e.kind is :forbidden
    expect ann.send(Server.people.set_disabled(bo_id, true)) fails e and e.kind is :forbidden
  })
}

test "a head can disable another, even the first, but not themselves" with scenarios {
  play(() => {
    ((ann, ann_id), first) = (invited("ann", :head), signed_in("admin"))
    ann.send(Server.people.set_disabled(id_of(ann, "admin"), true))
    expect first.send(Server.people.list()) fails e and e.kind is :signed_out
    expect ann.send(Server.people.set_disabled(ann_id, true)) fails e and e.kind is :forbidden
  })
}

pub fn invitees(head: TestClient) -> List<Text> {
  head.send(Server.people.list()).filter(it => it.is_invited).map(it => it.name).sorted()
}

test "disabling or demoting a head withdraws their invitations, and reinstating brings none back"
    with scenarios, test_tabs {
  set_time_limit(120s)
  (removing, reinstating) = each(
    ("Disable dev@example.com", "Enable dev@example.com"),
    ("Make dev@example.com teacher", "Make dev@example.com head"),
  )
  play(() => {
    (head, _) = sample.loaded()
    head.send(Server.people.set_role(id_of(head, "dev"), :head))
    dev = signed_in("dev")
    (gils, pats) = (send_invitation(dev, "gil", :head), send_invitation(dev, "pat"))
    _ = send_invitation(dev, "sam")
    expect accept(send_invitation(dev, "lee"))
    sams = send_invitation(head, "sam")
    restart()

    office = head.open_tab("/people")
    for button in [removing, reinstating] {
      office.click(button)
      expect not office.screen().contains("gil") and not office.screen().contains("pat@")
      expect invitees(head) == ["sam"] and not accept(gils) and not accept(pats)
    }

    expect accept(sams) and signed_in("lee").send(Server.account.me()).name == "lee"

    // Their names and their addresses are each free.
    head.send(Server.people.invite("gil", "pat@example.com", :teacher))
    head.send(Server.people.invite("pat", "gil@example.com", :teacher))
    expect invitees(head) == ["gil", "pat"]
  })
}

// Leaves the register as a build that didn't record senders would have saved it.
fn forget_senders() {
  kill()
  with saved_state.Store = database.open(state.store_options) {
    database.change(rules.no_caller(), (db, _) => {
      for id in db.inviters.all().keys() { db.inviters.remove(id) }
    })
  }

  start([])
}

test "an invitation whose sender isn't known goes when any head is removed, and only then"
    with scenarios {
  play(() => {
    ((_, ann_id), (_, bo_id), head) = (invited("ann", :head), invited("bo"), signed_in("admin"))
    (gils, pats) = (send_invitation(head, "gil", :head), send_invitation(head, "pat"))
    _ = (send_invitation(head, "sam", :head), send_invitation(head, "lee"))
    forget_senders()

    head.send(Server.people.set_disabled(bo_id, true))
    head.send(Server.people.set_role(bo_id, :teacher))
    head.send(Server.people.set_role(ann_id, :head))
    head.send(Server.people.set_disabled(ann_id, false))
    head.send(Server.people.set_role(id_of(head, "sam"), :teacher))
    head.send(Server.people.set_disabled(id_of(head, "sam"), true))
    lees = send_invitation(head, "lee")
    expect accept(pats) and invitees(head) == ["gil", "lee", "sam"]

    head.send(
      each(Server.people.set_disabled(ann_id, true), Server.people.set_role(ann_id, :teacher))
    )
    expect invitees(head) == ["lee"] and not accept(gils) and accept(lees)
  })
}

test "a head who was disabled before senders were recorded can't come back by an old invitation"
    with scenarios {
  play(() => {
    ((_, ann_id), _, head) = (invited("ann", :head), invited("bo"), signed_in("admin"))
    head.send(Server.people.set_disabled(ann_id, true))
    gils = send_invitation(head, "gil", :head)
    _ = send_invitation(head, "pat")
    forget_senders()
    expect anonymous().send(Server.reset.set_password(gils, "a-password")) fails e
      and e.message.contains("invited again")

    // Nobody else is kept out.
    since = checkpoint()
    anonymous().send(Server.reset.send_link("bo@example.com"))
    expect accept(mailed_code("bo", since)) and accept(send_invitation(head, "pat"))

    head.send(Server.people.set_disabled(ann_id, false))
    expect invitees(head).is_empty() and not accept(gils)
  })
}

type Deputy = ann | bo
type Invitee = gil | pat
type Change = disable | enable | demote | promote
type Step = invite(Deputy, Invitee) | change(Deputy, Change) | join(Invitee)

test "an invitation works exactly while its last sender has stayed a head" (steps: [Step; 6])
    with scenarios {
  set_time_limit(5m)
  play(() => {
    head = signed_in("admin")
    var disabled = Set<Deputy>(), demoted = Set<Deputy>(), joined = Set<Invitee>()
    var open = Map<Invitee, Deputy>(), last_codes = Map<Invitee, Text>()
    ids = Deputy.all.map(it => invited(it.name, :head).1)
    opening: List<Step> = [:invite(:ann, :gil), :invite(:bo, :pat)]
    for step in opening + steps + Invitee.all.map(it => Step.join(it)) {
      match step {
        :invite(sender, who) => {
          if disabled.has(sender) or demoted.has(sender) or joined.has(who) { continue }
          role: Role = if who == :gil { :head } else { :teacher }
          last_codes[who] = send_invitation(signed_in(sender.name), who.name, role)
          open[who] = sender
        }
        :change(deputy, change) => {
          head.send(match change {
            :disable | :enable => Server.people.set_disabled(ids[Int(deputy)], change == :disable)
            :demote => Server.people.set_role(ids[Int(deputy)], :teacher)
            :promote => Server.people.set_role(ids[Int(deputy)], :head)
          })

          match change {
            :disable => _ = disabled.add(deputy)
            :enable => _ = disabled.swap_remove(deputy)
            :demote => _ = demoted.add(deputy)
            :promote => _ = demoted.swap_remove(deputy)
          }

          if change is :disable | :demote { open.retain((_, it) => it != deputy) }
        }
        :join(who) => if not joined.has(who) {
          expect accept(last_codes[who]) == open.has(who)
          if open.swap_remove(who) is not none { _ = joined.add(who) }
        }
      }

      expect invitees(head) == open.keys().map(it => Text(it.name)).sorted()
      expect head.send(Server.people.list()).size == 3 + open.size + joined.size
    }
  })
}

test "an invitation that's sent or used as its sender is removed doesn't outlast them"
    with scenarios {
  set_time_limit(120s)
  is_demoted = each(false, true)
  play(() => {
    ((ann, ann_id), head) = (invited("ann", :head), signed_in("admin"))
    code = send_invitation(ann, "gil", :head)
    removing = if is_demoted {
      Server.people.set_role(ann_id, :teacher)
    } else {
      Server.people.set_disabled(ann_id, true)
    }

    worked = simulate(only: [], () => tasks.map_index(3, i => match i {
      0 => ann.post_call(Server.people.invite("pat", "pat@example.com", :head)).status() == 200
      1 => accept(code)
      else => head.post_call(removing).status() == 200
    }))

    expect worked[2] and invitees(head).is_empty()
    expect head.send(Server.people.list()).any(it => it.name == "gil") == worked[1]
  })
}
