// A teacher corrects a name, under People.
import calls { Edit }
import test_tabs { BrowserTab, css }
import server/scenarios { TestClient, kill, start }
import ../account { signed_in, UserName }
import ../catalog { sheet_for }
import ../main { play }
import ../people { invited, Person }
import ../roles { Role }
import ../vetting { accept_clues, solved_puzzle, SolvedPuzzle }
import ../writing { tight }
import ./sending_back { status }

const name_field = css("dialog input")

fn correct(office: BrowserTab, email: Str, name: Str) {
  office.click("Manage {email}")
  office.click("Correct name")
  office.type(name_field, name)
  office.click("Save name")
}

test "a corrected name shows on the puzzle, in the book and on the board, and after a restart"
    with scenarios, test_tabs {
  play(() => {
    SolvedPuzzle { id, ann, bo, tess } = solved_puzzle(clues: tight)
    accept_clues(tess, id, tight)
    office = tess.open_tab("/people")
    correct(office, "ann@example.com", "Anne")
    correct(office, "bo@example.com", "Beau")
    expect office.is_visible("Anne")
      and office.is_visible("Beau")
      and office.count(css("dialog")) == 0

    for is_restarted in [false, true] {
      if is_restarted {
        kill()
        start([])
      }

      tab = ann.open_tab("/puzzles/{id}")
      expect status(tab) == "Accepted" and tab.is_visible("By Anne · Revision 1")
      expect tab.texts(css(".attempt h3")) == ["Beau"]
      expect sheet_for(ann, id).finishes.map(it => "{it.tester} {it.ending.name}")
        == ["Beau solved"]

      tab.click("Book")
      expect tab.texts(css(".book-page hgroup p, .book-answer hgroup p")) == ["By Anne", "By Anne"]

      tab.click("Board")
      rows = tab.texts(css("tbody th, tbody td")).chunks(5).map(row => row.join(" "))
      expect rows.sorted() == ["A Anne 0 0 1 1", "B Beau 1 0 0 0"]
      expect bo.open_tab("/").is_visible("Your account, Beau")
    }
  })
}

// Each role has an account that has joined, one that's invited and one that's disabled. Returns the
// first of those for `role`, whose name is "me".
fn every_kind_of_account(role: Role) -> TestClient {
  admin = signed_in("admin")
  for other in Role.all {
    _ = invited("joined-{other.name}", other)
    admin.send(Server.people.invite("invited", "invited-{other.name}@example.com", other))
    admin.send(Server.people.set_disabled(invited("disabled-{other.name}", other).1, true))
  }

  invited("me", role).0
}

table may_correct(mine: Role, theirs: Role, is_me: Bool) -> Bool {
  :pupil        | _      | _    => false
  :lead_teacher | _      | _    => true
  :teacher      | :pupil | _    => true
  :teacher      | _      | true => true
  :teacher      | _      | _    => false
}

fn with_name(everyone: [Person], id: Str, name: Str) -> List<Person> {
  everyone.map(it => if it.id == id { Person { ..it, name } } else { it })
}

test "People corrects your own name and any that you manage, and changes nothing else there"
    with scenarios, test_tabs {
  set_time_limit(120s)
  role = each(Role.teacher, Role.lead_teacher)
  play(() => {
    me = every_kind_of_account(role)
    office = me.open_tab("/people")
    for i, person in me.send(Server.people.list()) {
      if not may_correct(role, person.role, person.name == "me") {
        expect not office.is_visible("Manage {person.email}")
        continue
      }

      before = me.send(Server.people.list())
      correct(office, person.email, "Zoë {i}")
      expect office.is_visible("Zoë {i}")
      expect me.send(Server.people.list()) == with_name(before, person.id, "Zoë {i}")
    }
  })
}

fn rename(client: TestClient, id: Str, was: Str, name: Str) {
  _ = client.send(Server.people.rename(id, Edit.of(UserName(was), UserName(name))))
}

test "the server takes just those corrections, and a refusal changes nothing" with scenarios {
  role = Role.all[each(0..Role.all.size)]
  play(() => {
    (me, admin) = (every_kind_of_account(role), signed_in("admin"))
    var expected = admin.send(Server.people.list())
    for i, person in admin.send(Server.people.list()) {
      if may_correct(role, person.role, person.name == "me") {
        rename(me, person.id, person.name, "Zoë {i}")
        expected = with_name(expected, person.id, "Zoë {i}")
      } else {
        expect rename(me, person.id, person.name, "Zoë {i}") fails e and e.kind is :forbidden
      }

      expect admin.send(Server.people.list()) == expected
    }

    expect rename(admin, "no-such-id", "Ann", "Anne") fails e and e.kind is :not_found
  })
}
