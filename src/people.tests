import test_tabs { css, open_tab }
import server/scenarios { TestClient, anonymous, checkpoint, start }
import ./helpers/town { Town }
import ./helpers/users { id_of, invited, mailed_code, signed_in }
import ./helpers/values { mill_yard, sheets }
import ./main { play }
import ./people
import ./planning
import ./reset

test "an admin invites someone as a planner, demotes them, and disables them"
    with scenarios, test_tabs {
  play(() => {
    (office, since) = (signed_in("admin").open_tab("/account"), checkpoint())
    office.click("People")
    office.click("Invite someone")
    office.type("Their name", "ann")
    office.type("Their email", "ann@example.com")
    office.type("Their role", "planner")
    office.click("Invite")
    anonymous().send(Server.reset.set_password(mailed_code("ann", since), "a-password"))

    ann = signed_in("ann")
    expect ann.send(Server.people.list()).size == 2
    office.click("Change ann@example.com")
    office.click("Applicant")
    expect ann.send(Server.people.list()) fails e and e.kind is :forbidden
    office.click("Change ann@example.com")
    office.click("Disable")
    expect ann.send(Server.people.list()) fails e and e.kind is :signed_out
  })
}

test "a planner can't give a role, or change anyone on the staff" with scenarios {
  play(() => {
    ((ann, _), _) = (invited("ann", :planner), invited("bo", each(:reviewer, :planner)))
    inviting = Server.people.invite("cy", "cy@example.com", :planner)
    expect ann.send(inviting) fails e and e.kind is :forbidden
    for person in ann.send(Server.people.list()) {
      expect ann.send(Server.people.set_disabled(person.id, true)) fails e and e.kind is :forbidden
    }
  })
}

test "an admin can disable another, even the first, but not themselves" with scenarios {
  play(() => {
    ((ann, ann_id), first) = (invited("ann", :admin), signed_in("admin"))
    ann.send(Server.people.set_disabled(id_of(ann, "admin"), true))
    expect first.send(Server.people.list()) fails e and e.kind is :signed_out
    expect ann.send(Server.people.set_disabled(ann_id, true)) fails e and e.kind is :forbidden
  })
}

test "a reviewer has one department, which only an admin can change" with scenarios, test_tabs {
  play(() => {
    ((rae, rae_id), (pat, _)) = (invited("rae", :reviewer, :parks), invited("pat", :planner))
    expect rae.open_tab("/").texts(css(".me small")) == ["Parks reviewer"]
    moving = Server.people.set_role(rae_id, :reviewer, :housing)
    expect rae.send(moving) fails e and e.message == "Only an admin can do that."
    expect pat.send(moving) fails e and e.message == "Only an admin can do that."

    admin = signed_in("admin")
    expect admin.send(Server.people.set_role(rae_id, :reviewer)) fails e
      and e.message == "A reviewer needs a department."
    office = admin.open_tab("/people")
    office.click("Change rae@example.com")
    office.click("Housing reviewer")
    expect rae.send(Server.account.me()).powers.department == :housing

    admin.send(Server.people.set_role(rae_id, :planner, :housing))
    expect admin.send(Server.people.list()).all(person => person.department is none)
  })
}

test "a planner can't undo an admin's invitation by sending their own" with scenarios {
  play(() => {
    (admin, (pat, _)) = (signed_in("admin"), invited("pat", :planner))
    admin.send(Server.people.invite("Rae", "rae@example.com", :reviewer, :parks))
    expect pat.send(Server.people.invite("Rae", "rae@example.com", :applicant)) fails e
      and e.kind is :forbidden
    expect pat.send(Server.people.withdraw(id_of(pat, "rae"))) fails e and e.kind is :forbidden
  })
}

test "an invitation can be withdrawn, unless a proposal would lose its applicant" with scenarios {
  play(() => {
    (pat, _) = invited("pat", :planner)
    for name in ["ann", "bo"] {
      pat.send(Server.people.invite(name, "{name}@example.com", :applicant))
    }

    _ = pat.send(Server.planning.open(mill_yard(id_of(pat, "ann")), sheets()))
    pat.send(Server.people.withdraw(id_of(pat, "bo")))
    expect pat.send(Server.people.withdraw(id_of(pat, "ann"))) fails e
      and e.message.contains("a proposal's applicant")
  })
}

test "a proposal's applicant can't be put on the staff" with scenarios {
  play(() => {
    hiring = Server.people.set_role(Town().ann_id, each(:reviewer, :planner), :parks)
    expect signed_in("admin").send(hiring) fails e and e.message.contains("a proposal's applicant")
  })
}

test "nor can they get there by a second invitation, the archive or the server's settings"
    with scenarios {
  play(() => {
    (town, admin) = (Town(), signed_in("admin"))
    admin.send(Server.people.invite("bo", "bo@example.com", :applicant))
    _ = admin.send(Server.planning.open(mill_yard(id_of(admin, "bo")), sheets()))
    town.archive()
    for hiring in [
      Server.people.invite("bo", "bo@example.com", :reviewer, :parks),
      Server.people.set_role(town.ann_id, :planner),
    ] {
      expect admin.send(hiring) fails e and e.message.contains("a proposal's applicant")
    }

    start(["ADMIN_EMAIL=ann@example.com"])
    expect town.ann.send(Server.account.me()).role == :applicant
  })
}

test "a planner can disable an applicant and enable them again, but is offered no roles"
    with scenarios, test_tabs {
  play(() => {
    tab = Town().planner.open_tab("/people")
    for (choice, is_disabled) in [("Disable", true), ("Enable", false)] {
      tab.click("Change ann@example.com")
      expect tab.count(css("[role=menuitemradio]")) == 0
      tab.click(choice)
      expect tab.is_visible("Disabled") == is_disabled
    }
  })
}
