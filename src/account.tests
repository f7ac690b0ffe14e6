import test_tabs { css, open_tab }
import server/scenarios { anonymous }
import ./helpers/accounts { joined, sign_in_by_form, signed_in }
import ./main { play }
import ./people

test "signing in takes the right password, which its owner can change" with scenarios, test_tabs {
  play(() => {
    (_, tab) = (joined("ann"), open_tab("/"))
    sign_in_by_form(tab, "ann", "a-wrong-one")
    expect tab.is_visible("Those details don't match an account.")
    sign_in_by_form(tab, "ann", "a-password")
    tab.visit("/account")
    tab.type("Current password", "a-password")
    tab.type("New password", "another-password")
    tab.click("Change password")
    expect tab.is_visible("Your password has been changed.")
  })
}

test "a visitor can't create an account, on the page or by a direct request"
    with scenarios, test_tabs {
  play(() => {
    tab = open_tab("/")
    expect tab.is_visible("New to the club? Ask your teacher to invite you.")
    expect tab.texts(css("button, a")) == ["Sign in", "Forgot your password?"]

    for code in [none, some(Text("")), some(Text("k7qm-2x9d-ht4b"))] {
      joining = Server.account.join("Bo", "bo@example.com", "a-password", code)
      expect anonymous().send(joining) fails e
        and e.kind is :forbidden
        and e.message == "You need an invitation to join."
    }

    expect signed_in("admin").send(Server.people.list()).map(it => it.name) == ["Lead teacher"]
    sign_in_by_form(tab, "bo", "a-password")
    expect tab.is_visible("Those details don't match an account.")
  })
}
