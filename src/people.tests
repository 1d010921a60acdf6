import tasks
import test_tabs { BrowserTab, css, open_tab }
import server/scenarios { TestClient, anonymous, checkpoint }
import ../share/disciplines { Discipline }
import ./account { mailed_code, signed_in }
import ./main { play }
import ./people
import ./reset

// Returns someone whom the admin has invited, and their account's id.
pub fn invited(name: Str, disciplines: [Discipline] = []) -> (TestClient, Text) {
  (admin, since) = (signed_in("admin"), checkpoint())
  admin.send(Server.people.invite(name, "{name.lower_ascii()}@example.com", Set.of(disciplines)))
  anonymous().send(Server.reset.set_password(mailed_code(name, since), "a-password"))
  (signed_in(name), id_of(admin, name.lower_ascii()))
}

fn invited_admin(name: Str) -> (TestClient, Text) {
  (_, id) = invited(name)
  signed_in("admin").send(Server.people.set_role(id, :admin))
  (signed_in(name), id)
}

fn id_of(staff: TestClient, name: Str) -> Text {
  everyone = staff.send(Server.people.list())
  copy (everyone.first_where(it => it.email == "{name}@example.com") else panic("not listed")).id
}

test "an admin invites an engineer, changes what they do, and disables them"
    with scenarios, test_tabs {
  play(() => {
    (office, since) = (signed_in("admin").open_tab("/"), checkpoint())
    office.click("People")
    office.click("Invite someone")
    office.type("Their name", "ann")
    office.type("Their email", "ann@example.com")
    office.click("Hardware engineer")
    office.click("Invite")
    anonymous().send(Server.reset.set_password(mailed_code("ann", since), "a-password"))

    ann = signed_in("ann")
    at_first = ann.send(Server.account.me())
    expect at_first.is_hardware and not at_first.is_firmware and not at_first.is_admin

    office.click("ann is a hardware engineer")
    office.click("ann is a firmware engineer")
    office.click("Manage ann@example.com")
    office.click("Make admin")
    later = ann.send(Server.account.me())
    expect not later.is_hardware and later.is_firmware and later.is_admin

    office.click("Manage ann@example.com")
    office.click("Make member")
    expect ann.send(Server.people.list()) fails e and e.kind is :forbidden
    office.click("Manage ann@example.com")
    office.click("Disable")
    expect ann.send(Server.people.list()) fails e and e.kind is :signed_out
  })
}

fn invite_by_form(office: BrowserTab, name: Str, discipline: Discipline) {
  office.click("Invite someone")
  office.type("Their name", name)
  office.type("Their email", "cy@example.com")
  for press in [discipline.title, "Invite"] { office.click(press) }
}

fn people_on(office: BrowserTab) -> List<Text> { office.texts(css("tbody td:nth-child(-n+2)")) }

test "inviting an address again replaces the name and what they do" with scenarios, test_tabs {
  play(() => {
    office = signed_in("admin").open_tab("/people")
    invite_by_form(office, "Cy", :hardware)
    invite_by_form(office, "Di", :firmware)
    expect people_on(office) == ["Admin Admin", "admin@example.com", "Di Invited", "cy@example.com"]
    expect office.is_checked("Di is a firmware engineer")
    expect not office.is_checked("Di is a hardware engineer")
  })
}

test "withdrawing an invitation ends its link, and frees its address" with scenarios, test_tabs {
  play(() => {
    (office, since) = (signed_in("admin").open_tab("/people"), checkpoint())
    invite_by_form(office, "Cy", :hardware)
    code = mailed_code("cy", since)
    for press in ["Manage cy@example.com", "Withdraw invitation"] { office.click(press) }
    expect people_on(office) == ["Admin Admin", "admin@example.com"]

    tab = open_tab("/reset#{code}")
    tab.type("Password", "a-password")
    tab.click("Set password")
    expect tab.is_visible("This link has been used or has expired.")

    invite_by_form(office, "Cy", :hardware)
    expect people_on(office) == ["Admin Admin", "admin@example.com", "Cy Invited", "cy@example.com"]
  })
}

test "an engineer can't invite anyone, give a role or change an account" with scenarios {
  play(() => {
    ((ann, ann_id), (_, bo_id)) = (invited("ann", [:firmware]), invited("bo"))
    inviting = Server.people.invite("cy", "cy@example.com", Set())
    expect ann.send(inviting) fails e and e.kind is :forbidden
    renaming =
      Server.people.rename(ann_id, Edit.of(NameForm { name: "ann" }, NameForm { name: "bo" }))
    expect ann.send(renaming) fails e and e.kind is :forbidden
    for call in [
      Server.people.set_discipline(ann_id, :hardware, true),
      Server.people.set_role(ann_id, :admin),
      Server.people.set_disabled(bo_id, true),
    ] {
      expect ann.send(call) fails e and e.kind is :forbidden
    }
  })
}

test "an admin can disable another, even the first, but not themselves" with scenarios {
  play(() => {
    ((ann, ann_id), first) = (invited_admin("ann"), signed_in("admin"))
    ann.send(Server.people.set_disabled(id_of(ann, "admin"), true))
    expect first.send(Server.people.list()) fails e and e.kind is :signed_out
    expect ann.send(Server.people.set_disabled(ann_id, true)) fails e and e.kind is :forbidden
  })
}

test "an admin is left when two remove each other at once" with scenarios {
  play(() => {
    ((ann, ann_id), first) = (invited_admin("ann"), signed_in("admin"))
    removals = [
      (first, Server.people.set_role(ann_id, :member)),
      (ann, Server.people.set_disabled(id_of(ann, "admin"), true)),
    ]

    replies =
      simulate(only: [], () => tasks.map_index(2, i => removals[i].0.post_call(removals[i].1)))
    expect replies.count(reply => reply.status() == 200) == 1
  })
}

test "the first admin can take their own name" with scenarios, test_tabs {
  play(() => {
    admin = signed_in("admin")
    tab = admin.open_tab("/people")
    tab.click("Manage admin@example.com")
    expect not tab.is_visible("Disable")
    tab.click("Rename")
    tab.type("Their name", "Ada")
    tab.click("Save")
    expect admin.send(Server.account.me()).name == "Ada"
  })
}
