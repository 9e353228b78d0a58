import test_tabs { BrowserTab, css, open_tab }
import server/scenarios { TestClient, anonymous, checkpoint }
import ./account { mailed_code, signed_in }
import ./company { with_plain_example }
import ./main { play }
import ./people
import ./reset
import ./roles { Role }

// Returns someone whom the head guide has invited, and their account's id.
pub fn invited(name: Str, role: Role = :guide) -> (TestClient, Text) {
  (head, since) = (signed_in("head"), checkpoint())
  head.send(Server.people.invite(name, "{name}@example.com", role))
  anonymous().send(Server.reset.set_password(mailed_code(name, since), "a-password"))
  (signed_in(name), id_of(head, name))
}

fn id_of(staff: TestClient, name: Str) -> Text {
  everyone = staff.send(Server.people.list())
  copy (everyone.first_where(it => it.email == "{name}@example.com") else panic("not listed")).id
}

test "a head guide invites another, demotes them, and disables them" with scenarios, test_tabs {
  play(() => {
    (office, since) = (signed_in("head").open_tab("/"), checkpoint())
    office.click("People")
    office.click("Invite someone")
    office.type("Their name", "ann")
    office.type("Their email", "ann@example.com")
    office.type("Their role", "Head guide")
    office.click("Invite")
    anonymous().send(Server.reset.set_password(mailed_code("ann", since), "a-password"))

    ann = signed_in("ann")
    expect ann.send(Server.people.list()).size == 2
    office.click("Manage ann")
    office.click("Make a guide")
    expect ann.send(Server.people.list()) fails e and e.kind is :forbidden
    office.click("Manage ann")
    office.click("Disable account")
    expect ann.send(Server.people.list()) fails e and e.kind is :signed_out
  })
}

// The badges beside a person's role, or none if they have no row.
fn badges(office: BrowserTab, name: Str) -> List<Text>? {
  row = "tr:has([aria-label='Manage {name}'])"
  if office.count(css(row)) == 0 { none } else { office.texts(css("{row} .badge")) }
}

test "a withdrawn invitation leaves no row, and its link sets no password"
    with scenarios, test_tabs {
  play(() => {
    ((team, _), since) = (with_plain_example(), checkpoint())
    team.head.send(Server.people.invite("di", "di@example.com", :guide))
    (code, office) = (mailed_code("di", since), team.head.open_tab("/people"))
    expect badges(office, "di") is some(["Invited"])

    office.click("Manage di")
    office.click("Withdraw invitation")
    expect badges(office, "di") is none
    expect anonymous().send(Server.reset.set_password(code, "a-password")) fails _
    expect anonymous().send(Server.account.sign_in("di@example.com", "a-password")) fails _
  })
}

test "a disabled guide can't sign in, and has the same password once they're enabled"
    with scenarios, test_tabs {
  play(() => {
    office = with_plain_example().0.head.open_tab("/people")
    office.click("Manage cy")
    office.click("Disable account")
    expect badges(office, "cy") is some(["Disabled"])
    expect anonymous().send(Server.account.sign_in("cy@example.com", "a-password")) fails _

    office.click("Manage cy")
    office.click("Enable account")
    expect badges(office, "cy") is some([])
    expect signed_in("cy").send(Server.account.me()).name == "cy"
  })
}

test "a guide can't invite anyone, give a role or disable an account" with scenarios {
  play(() => {
    ((ann, ann_id), (_, bo_id)) = (invited("ann"), invited("bo"))
    inviting = Server.people.invite("cy", "cy@example.com", :guide)
    expect ann.send(inviting) fails e and e.kind is :forbidden
    expect ann.send(Server.people.set_role(ann_id, :head_guide)) fails e and e.kind is :forbidden
    expect ann.send(Server.people.set_disabled(bo_id, true)) fails e and e.kind is :forbidden
  })
}

test "a head guide can disable another, even the first, but not themselves" with scenarios {
  play(() => {
    ((ann, ann_id), first) = (invited("ann", :head_guide), signed_in("head"))
    ann.send(Server.people.set_disabled(id_of(ann, "head"), true))
    expect first.send(Server.people.list()) fails e and e.kind is :signed_out
    expect ann.send(Server.people.set_disabled(ann_id, true)) fails e and e.kind is :forbidden
  })
}

test "a head guide who is added by a new ADMIN_EMAIL can be told from the first" with scenarios {
  play(() => {
    for name in ["second", "third"] { scenarios.start(["ADMIN_EMAIL={name}@example.com"]) }
    expect signed_in("third").send(Server.people.list()).map(it => copy it.name).sorted()
      == ["Head guide", "Head guide 2", "Head guide 3"]
  })
}
