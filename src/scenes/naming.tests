// A teacher corrects a name, under People.
import calls { Edit }
import sim { Seed }
import tasks
import test_tabs { css }
import server/scenarios { TestClient, becomes_true, kill, start }
import ../account
import ../helpers/accounts { invited, joined, signed_in }
import ../helpers/clubs { solved_puzzle, SolvedPuzzle }
import ../helpers/puzzles { loose, rival, tight, worded }
import ../helpers/requests { accept_puzzle, published, send_back_puzzle, sheet_for, tried }
import ../helpers/screens { board_rows, correct_name, status }
import ../main { play }
import ../people { Person }
import ../roles { Role }
import ../state { UserName }

test "a corrected name shows on the puzzle, in the book and on the board, and after a restart"
    with scenarios, test_tabs {
  play(() => {
    SolvedPuzzle { id, ann, bo, tess } = solved_puzzle(clues: tight)
    accept_puzzle(tess, id, worded(tight))
    office = tess.open_tab("/people")
    correct_name(office, "ann@example.com", "Anne")
    correct_name(office, "bo@example.com", "Beau")
    expect office.is_visible("Anne")
      and office.is_visible("Beau")
      and office.count(css("dialog")) == 0

    for is_restarted in [false, true] {
      if is_restarted {
        kill()
        start([])
      }

      tab = ann.open_tab("/puzzles/{id}")
      expect status(tab) == "Accepted" and tab.is_visible("By Anne · Revision 1")
      expect tab.texts(css(".attempt h3")) == ["Beau"]
      expect sheet_for(ann, id).finishes.map(it => "{it.tester} {it.ending.name}")
        == ["Beau solved"]

      tab.click("Book")
      expect tab.texts(css(".book-page hgroup p, .book-answer hgroup p")) == ["By Anne", "By Anne"]

      tab.click("Board")
      expect board_rows(tab).sorted() == ["A Anne 0 0 1 1", "B Beau 1 0 0 0"]
      expect bo.open_tab("/").is_visible("Your account, Beau")
    }
  })
}

// Each role has an account that has joined, one that's invited and one that's disabled. Returns the
// first of those for `role`, whose name is "me".
fn every_kind_of_account(role: Role) -> TestClient {
  admin = signed_in("admin")
  for other in Role.all {
    _ = invited("joined-{other.name}", other)
    admin.send(Server.people.invite("invited", "invited-{other.name}@example.com", other))
    admin.send(Server.people.set_disabled(invited("disabled-{other.name}", other).1, true))
  }

  invited("me", role).0
}

table may_correct(mine: Role, theirs: Role, is_me: Bool) -> Bool {
  :pupil        | _      | _    => false
  :lead_teacher | _      | _    => true
  :teacher      | :pupil | _    => true
  :teacher      | _      | true => true
  :teacher      | _      | _    => false
}

fn with_name(everyone: [Person], id: Str, name: Str) -> List<Person> {
  everyone.map(it => if it.id == id { Person { ..it, name } } else { it })
}

test "People corrects your own name and any that you manage, and changes nothing else there"
    with scenarios, test_tabs {
  set_time_limit(120s)
  role = each(Role.teacher, Role.lead_teacher)
  play(() => {
    me = every_kind_of_account(role)
    office = me.open_tab("/people")
    for i, person in me.send(Server.people.list()) {
      if not may_correct(role, person.role, person.name == "me") {
        expect not office.is_visible("Manage {person.email}")
        continue
      }

      before = me.send(Server.people.list())
      correct_name(office, person.email, "Zoë {i}")
      expect office.is_visible("Zoë {i}")
      expect me.send(Server.people.list()) == with_name(before, person.id, "Zoë {i}")
    }
  })
}

fn rename(client: TestClient, id: Str, was: Str, name: Str) {
  _ = client.send(Server.people.rename(id, Edit.of(UserName(was), UserName(name))))
}

test "the server takes just those corrections, and a refusal changes nothing" with scenarios {
  role = Role.all[each(0..Role.all.size)]
  play(() => {
    (me, admin) = (every_kind_of_account(role), signed_in("admin"))
    var expected = admin.send(Server.people.list())
    for i, person in admin.send(Server.people.list()) {
      if may_correct(role, person.role, person.name == "me") {
        rename(me, person.id, person.name, "Zoë {i}")
        expected = with_name(expected, person.id, "Zoë {i}")
      } else {
        expect rename(me, person.id, person.name, "Zoë {i}") fails e and e.kind is :forbidden
      }

      expect admin.send(Server.people.list()) == expected
    }

    expect rename(admin, "no-such-id", "Ann", "Anne") fails e and e.kind is :not_found
  })
}

test "a corrected name has up to 100 characters, and isn't blank" with scenarios, test_tabs {
  play(() => {
    ((tess, _), (bo, bo_id)) = (invited("Tess", :teacher), invited("Bo"))
    office = tess.open_tab("/people")
    reason = "Enter a name of up to 100 characters."

    // Such a name isn't a UserName, so it goes straight into the request.
    body = tess.new_call(Server.people.rename(bo_id, Edit.of("Bo", "NAME"))).body
    for i, name in [Text("   "), "é".repeat(101)] {
      reply = tess.with_header("idempotency-key", "name-{i}")
        .post("/_calls/people/rename", body.replace("NAME", name))
      expect reply.status() == 400 and reply.body.contains(reason)

      correct_name(office, "bo@example.com", name)
      expect office.is_visible(reason)
      office.click("Cancel")
    }

    expect bo.send(Server.account.my_name()) == "Bo"
    correct_name(office, "bo@example.com", "é".repeat(100))
    expect bo.send(Server.account.my_name()) == "é".repeat(100)
  })
}

test "an open page follows a correction, in its earlier challenges and send-backs too"
    with scenarios, test_tabs {
  play(() => {
    (ann, (bo, bo_id), (tess, tess_id)) = (joined("Ann"), invited("Bo"), invited("Tess", :teacher))
    id = published(ann)
    _ = tried(bo, id, rival())
    send_back_puzzle(tess, id, worded(loose))
    tab = ann.open_tab("/puzzles/{id}/repair")
    rename(tess, bo_id, "Bo", "Beau")
    rename(tess, tess_id, "Tess", "Tessa")
    expect becomes_true(15s, () => tab.texts(css(".send-back h3")) == ["Tessa"])
    expect tab.has_text(css(".challenge"), "Beau")
  })
}

test "if two teachers correct one name at once, the later is told, and undoes nothing" (_seed: Seed)
    with scenarios {
  set_time_limit(120s)
  play(() => {
    (ann, ann_id) = invited("Ann")
    (teachers, names) = ([invited("Tess", :teacher).0, signed_in("admin")], ["Anne", "Anna"])
    are_saved = simulate(only: [], () => tasks.map_index(2, i => {
      rename(teachers[i], ann_id, "Ann", names[i]) catch e {
        expect e.code == "changed_elsewhere"
        return false
      }

      true
    }))

    expect are_saved is [true, false] | [false, true]
    expect ann.send(Server.account.my_name()) == if are_saved[0] { "Anne" } else { "Anna" }
  })
}
