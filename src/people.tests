import test_tabs { BrowserTab, css, open_tab }
import server/scenarios { anonymous, checkpoint }
import ./helpers/accounts { id_of, invited, joined, mailed_code, sign_in_by_form, signed_in }
import ./helpers/puzzles { answer, tight, worded }
import ./helpers/requests { tried }
import ./helpers/screens { board_rows, correct_name, invite_by_form, status }
import ./main { play }
import ./people
import ./reset
import ./writing

test "a lead teacher invites a teacher, demotes them, and disables them" with scenarios, test_tabs {
  play(() => {
    (office, since) = (signed_in("admin").open_tab("/account"), checkpoint())
    office.click("People")
    office.type("Their name", "ann")
    office.type("Their email", "ann@example.com")
    office.type("Their role", "teacher")
    office.click("Invite")
    anonymous().send(Server.reset.set_password(mailed_code("ann", since), "a-password"))

    ann = signed_in("ann")
    expect ann.send(Server.people.list()).size == 2
    office.click("Manage ann@example.com")
    office.click("Make pupil")
    expect ann.send(Server.people.list()) fails e and e.kind is :forbidden
    office.click("Manage ann@example.com")
    office.click("Disable")
    expect ann.send(Server.people.list()) fails e and e.kind is :signed_out
  })
}

test "a teacher can't give a role, or change their equals or a lead teacher" with scenarios {
  play(() => {
    ((ann, _), _) = (invited("ann", :teacher), invited("bo", :teacher))
    inviting = Server.people.invite("cy", "cy@example.com", :teacher)
    expect ann.send(inviting) fails e and e.kind is :forbidden
    for person in ann.send(Server.people.list()) {
      expect ann.send(Server.people.set_disabled(person.id, true)) fails e and e.kind is :forbidden
    }
  })
}

test "a lead teacher can disable another, even the first, but not themselves" with scenarios {
  play(() => {
    ((ann, ann_id), first) = (invited("ann", :lead_teacher), signed_in("admin"))
    ann.send(Server.people.set_disabled(id_of(ann, "admin"), true))
    expect first.send(Server.people.list()) fails e and e.kind is :signed_out
    expect ann.send(Server.people.set_disabled(ann_id, true)) fails e and e.kind is :forbidden
  })
}

fn use_link(code: Str) -> BrowserTab {
  tab = open_tab("/reset#{code}")
  tab.type("Password", "a-password")
  tab.click("Set password")
  tab
}

test "a canceled invitation's link stays refused, though the address is invited again"
    with scenarios, test_tabs {
  play(() => {
    (office, since) = (invited("Tess", :teacher).0.open_tab("/people"), checkpoint())
    invite_by_form(office, "Di", "di@example.com")
    first_code = mailed_code("Di", since)
    office.click("Manage di@example.com")
    office.click("Cancel the invitation")
    expect not office.is_visible("Di") and not office.is_visible("di@example.com")
    expired = "This link has been used or has expired."
    expect use_link(first_code).is_visible(expired)

    later = checkpoint()
    invite_by_form(office, "Dee", "di@example.com")
    second_code = mailed_code("Di", later)
    correct_name(office, "di@example.com", "Diana")
    expect use_link(first_code).is_visible(expired)

    tab = use_link(second_code)
    tab.click("Sign in with it")
    sign_in_by_form(tab, "di", "a-password")
    expect tab.is_visible("Your account, Diana")
  })
}

test "a disabled author's puzzle is still tested, and is theirs to repair once they're enabled"
    with scenarios, test_tabs {
  play(() => {
    (ann, bo, (tess, _)) = (joined("Ann"), joined("Bo"), invited("Tess", :teacher))
    id = ann.send(Server.writing.publish(worded(tight), answer()))
    office = tess.open_tab("/people")
    office.click("Manage ann@example.com")
    office.click("Disable")
    tab = open_tab("/puzzles/{id}")
    sign_in_by_form(tab, "ann", "a-password")
    expect tab.is_visible("That account has been disabled.")

    expect tried(bo, id, answer()) == :solved
    expect bo.open_tab("/puzzles/{id}").is_visible("By Ann · Revision 1")
    expect board_rows(bo.open_tab("/board")).sorted() == ["A Ann 0 0 1 0", "B Bo 1 0 0 0"]

    office.click("Manage ann@example.com")
    office.click("Enable")
    sign_in_by_form(tab, "ann", "a-password")
    tab.click("Repair clues")
    tab.type("Title", "Fish Tale")
    tab.click("Save changes")
    expect tab.texts(css("h1")) == ["Fish Tale"] and status(tab) == "Ready to accept"
  })
}
