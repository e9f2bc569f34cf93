import test_tabs { open_tab }
import server/scenarios { TestClient, anonymous, checkpoint, kill, start }
import ./account { mailed_code, signed_in }
import ./main { play }
import ./people
import ./reset
import ./roles { Role }
import ./sample

// Returns someone whom the head has invited, and their account's id.
pub fn invited(name: Str, role: Role = :teacher) -> (TestClient, Text) {
  (admin, since) = (signed_in("admin"), checkpoint())
  admin.send(Server.people.invite(name, "{name}@example.com", role))
  anonymous().send(Server.reset.set_password(mailed_code(name, since), "a-password"))
  (signed_in(name), id_of(admin, name))
}

pub fn id_of(staff: TestClient, name: Str) -> Text {
  everyone = staff.send(Server.people.list())
  copy (everyone.first_where(it => it.email == "{name}@example.com") else panic("not listed")).id
}

test "a head invites another, demotes them, and disables them" with scenarios, test_tabs {
  play(() => {
    (office, since) = (signed_in("admin").open_tab("/account"), checkpoint())
    office.click("Account")
    office.click("People")
    office.type("Their name", "ann")
    office.type("Their email", "ann@example.com")
    office.type("Their role", "head")
    office.click("Invite")
    anonymous().send(Server.reset.set_password(mailed_code("ann", since), "a-password"))

    ann = signed_in("ann")
    expect ann.send(Server.people.list()).size == 2
    office.click("Make ann@example.com teacher")
    expect ann.send(Server.people.list()) fails e and e.kind is :forbidden
    office.click("Disable ann@example.com")
    expect ann.send(Server.people.list()) fails e and e.kind is :signed_out
  })
}

test "a teacher can't invite anyone, give a role or disable a colleague" with scenarios {
  play(() => {
    ((ann, ann_id), (_, bo_id)) = (invited("ann"), invited("bo"))
    inviting = Server.people.invite("cy", "cy@example.com", :teacher)
    expect ann.send(inviting) fails e and e.kind is :forbidden
    expect ann.send(Server.people.set_role(ann_id, :head)) fails e and e.kind is :forbidden
    expect ann.send(Server.people.set_disabled(bo_id, true)) fails e and e.kind is :forbidden
  })
}

test "a head can disable another, even the first, but not themselves" with scenarios {
  play(() => {
    ((ann, ann_id), first) = (invited("ann", :head), signed_in("admin"))
    ann.send(Server.people.set_disabled(id_of(ann, "admin"), true))
    expect first.send(Server.people.list()) fails e and e.kind is :signed_out
    expect ann.send(Server.people.set_disabled(ann_id, true)) fails e and e.kind is :forbidden
  })
}

// Returns the code in the invitation's link.
fn send_invitation(head: TestClient, name: Str, role: Role = :teacher) -> Text {
  since = checkpoint()
  head.send(Server.people.invite(name, "{name}@example.com", role))
  mailed_code(name, since)
}

// Uses a link, and returns whether it worked.
fn accept(code: Str) -> Bool {
  anonymous().post_call(Server.reset.set_password(code, "a-password")).status() == 200
}

pub fn invitees(head: TestClient) -> List<Text> {
  head.send(Server.people.list()).filter(it => it.is_invited).map(it => it.name).sorted()
}

test "disabling or demoting a head withdraws their invitations, and reinstating brings none back"
    with scenarios, test_tabs {
  set_time_limit(120s)
  (removing, reinstating) = each(
    ("Disable dev@example.com", "Enable dev@example.com"),
    ("Make dev@example.com teacher", "Make dev@example.com head"),
  )
  play(() => {
    (head, _) = sample.loaded()
    head.send(Server.people.set_role(id_of(head, "dev"), :head))
    dev = signed_in("dev")
    (gils, pats) = (send_invitation(dev, "gil", :head), send_invitation(dev, "pat"))
    _ = send_invitation(dev, "sam")
    expect accept(send_invitation(dev, "lee"))
    sams = send_invitation(head, "sam")
    kill()
    start([])

    office = head.open_tab("/people")
    for button in [removing, reinstating] {
      office.click(button)
      expect not office.screen().contains("gil") and not office.screen().contains("pat@")
      expect invitees(head) == ["sam"] and not accept(gils) and not accept(pats)
    }

    expect accept(sams) and signed_in("lee").send(Server.account.me()).name == "lee"

    // Their names and their addresses are each free.
    head.send(Server.people.invite("gil", "pat@example.com", :teacher))
    head.send(Server.people.invite("pat", "gil@example.com", :teacher))
    expect invitees(head) == ["gil", "pat"]
  })
}
