import test_tabs { open_tab }
import server/scenarios { TestClient, anonymous, checkpoint }
import ./account { address_of, mailed_code, signed_in }
import ./main { play }
import ./people
import ./reset
import ./roles { Role }

// Returns the code in their link.
pub fn send_invitation(sender: TestClient, name: Str, role: Role) -> Text {
  since = checkpoint()
  sender.send(Server.people.invite(name, address_of(name), role))
  mailed_code(name, since)
}

pub fn accept(code: Str) {
  anonymous().send(Server.reset.set_password(code, "a-password"))
}

// A link that works is used up by this.
pub fn link_works(code: Str) -> Bool {
  accept(code) catch _ { return false }
  true
}

// Returns someone who has accepted the owner's invitation, and their account's id.
pub fn invited(name: Str, role: Role = :customer) -> (TestClient, Text) {
  owner = signed_in("owner")
  accept(send_invitation(owner, name, role))
  (signed_in(name), account_id_of(owner, name))
}

pub fn account_id_of(staff: TestClient, name: Str) -> Text {
  everyone = staff.send(Server.people.list())
  copy (everyone.first_where(it => it.email == address_of(name)) else panic("not listed")).id
}

test "an owner invites someone as a shopkeeper, demotes them, and disables them"
    with scenarios, test_tabs {
  play(() => {
    (office, since) = (signed_in("owner").open_tab("/account"), checkpoint())
    office.click("People")
    office.type("Their name", "ann")
    office.type("Their email", "ann@example.com")
    office.type("Their role", "shopkeeper")
    office.click("Invite")
    accept(mailed_code("ann", since))

    ann = signed_in("ann")
    expect ann.send(Server.people.list()).size == 2
    office.click("Make ann@example.com customer")
    expect ann.send(Server.people.list()) fails e and e.kind is :forbidden
    office.click("Disable ann@example.com")
    expect ann.send(Server.people.list()) fails e and e.kind is :signed_out
  })
}

test "a shopkeeper can't give a role, or change another shopkeeper or an owner" with scenarios {
  play(() => {
    ((ann, _), _) = (invited("ann", :shopkeeper), invited("bo", :shopkeeper))
    inviting = Server.people.invite("cy", "cy@example.com", :shopkeeper)
    expect ann.send(inviting) fails e and e.kind is :forbidden
    for person in ann.send(Server.people.list()) {
      expect ann.send(Server.people.set_disabled(person.id, true)) fails e and e.kind is :forbidden
    }
  })
}

test "an owner can disable another, even the first, but not themselves" with scenarios {
  play(() => {
    ((ann, ann_id), first) = (invited("ann", :owner), signed_in("owner"))
    ann.send(Server.people.set_disabled(account_id_of(ann, "owner"), true))
    expect first.send(Server.people.list()) fails e and e.kind is :signed_out
    expect ann.send(Server.people.set_disabled(ann_id, true)) fails e and e.kind is :forbidden
  })
}

test "a shopkeeper can't take away a role by inviting its holder again" with scenarios {
  play(() => {
    ((juma, _), owner) = (invited("juma", :shopkeeper), signed_in("owner"))
    role = each(Role.shopkeeper, :owner)
    owner.send(Server.people.invite("cy", "cy@example.com", role))
    expect juma.send(Server.people.invite("Not cy", "cy@example.com", :customer)) fails _
    expect juma.send(Server.people.withdraw(account_id_of(juma, "cy"))) fails e
      and e.kind is :forbidden
    expect owner.send(Server.people.list()).any(it => it.name.text() == "cy" and it.role == role)
  })
}
