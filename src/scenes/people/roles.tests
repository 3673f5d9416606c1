// Inviting people, giving them roles and disabling them.
import test_tabs
import server/scenarios { anonymous, checkpoint }
import /src/account
import /src/main { play }
import /src/people
import /src/reset
import /src/helpers/accounts { id_of, invited, mailed_code, signed_in }

test "an admin invites someone as a designer, demotes them, and disables them"
    with scenarios, test_tabs {
  play(() => {
    (office, since) = (signed_in("admin").open_tab("/"), checkpoint())
    office.click("People")
    office.type("Their name", "ann")
    office.type("Their email", "ann@example.com")
    office.type("Their role", "designer")
    office.click("Invite")
    anonymous().send(Server.reset.set_password(mailed_code("ann", since), "a-password"))

    ann = signed_in("ann")
    expect ann.send(Server.people.list()).size == 2
    office.click("Make ann@example.com leader")
    expect ann.send(Server.people.list()) fails e and e.kind is :forbidden
    office.click("Disable ann@example.com")
    expect ann.send(Server.people.list()) fails e and e.kind is :signed_out
  })
}

test "designers can't give a role, or change their equals or an admin" with scenarios {
  play(() => {
    ((ann, _), _) = (invited("ann", :designer), invited("bo", :designer))
    inviting = Server.people.invite("cy", "cy@example.com", :designer)
    expect ann.send(inviting) fails e and e.kind is :forbidden
    for person in ann.send(Server.people.list()) {
      expect ann.send(Server.people.set_disabled(person.id, true)) fails e and e.kind is :forbidden
    }
  })
}

test "someone whom a designer invites is only a leader" with scenarios {
  play(() => {
    (ann, _) = invited("ann", :designer)
    ann.send(Server.people.invite("cy", "cy@example.com", :leader))
    expect ann.send(Server.people.list()).map(it => it.role) == [:admin, :designer, :leader]
  })
}

test "an admin can disable another, even the first, but not themselves" with scenarios {
  play(() => {
    ((ann, ann_id), first) = (invited("ann", :admin), signed_in("admin"))
    ann.send(Server.people.set_disabled(id_of(ann, "admin"), true))
    expect first.send(Server.people.list()) fails e and e.kind is :signed_out
    expect ann.send(Server.people.set_disabled(ann_id, true)) fails e and e.kind is :forbidden
  })
}

test "someone who is disabled can't sign in until they're enabled again" with scenarios {
  play(() => {
    ((_, ann_id), admin) = (invited("ann"), signed_in("admin"))
    signing_in = Server.account.sign_in("ann@example.com", "a-password")
    admin.send(Server.people.set_disabled(ann_id, true))
    expect anonymous().send(signing_in) fails e and e.message == "That account has been disabled."
    admin.send(Server.people.set_disabled(ann_id, false))
    expect signed_in("ann").send(Server.account.my_name()) == "ann"
  })
}
