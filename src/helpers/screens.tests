// What people do on the page, and what they read there.
import test_tabs { BrowserTab, css }
import ../../share/clues { clue }
import ../../share/streets { House, Street }
import ./puzzles { answer, loose }

// ## Streets

pub fn fill_in(tab: BrowserTab, street: Street) {
  for i, home in street {
    tab.type("Neighbor in the {House.all[i].name} house", home.neighbor.name)
    tab.type("Pet in the {House.all[i].name} house", home.pet.name)
  }
}

// The labels of a three-house street's selects.
pub const selects: List<Text> = House.all[..3].flat_map(house => {
  ["Neighbor in the {house.name} house", "Pet in the {house.name} house"]
})

// Gives each house's neighbor and pet, or "" where none is chosen.
pub fn picked(tab: BrowserTab) -> List<Text> { selects.map(it => tab.value(it)) }

// Reads the streets that are drawn in part of the page, as in "red Ben dog".
pub fn drawn(tab: BrowserTab, within: Str) -> List<Text> {
  parts = tab.texts(css("{within} .roof, {within} .house strong, {within} .house .pet"))
  parts.chunks(3).map(house => house.join(" "))
}

// ## Writing

// Chooses a clue such as "ada owns cat", without adding it.
pub fn compose(tab: BrowserTab, text: Str) {
  wanted = clue(text)
  tab.type("Who or what", wanted.subject.words())
  tab.type("Kind of clue", wanted.kind.name)
  tab.type("Of whom or what", wanted.object.words())
}

pub fn add_clue(tab: BrowserTab, text: Str) {
  compose(tab, text)
  tab.click("Add clue")
}

// Enters the usual puzzle, without publishing it.
pub fn write_puzzle(tab: BrowserTab) {
  tab.type("Title", "Pet Parade")
  fill_in(tab, answer())
  for text in loose { add_clue(tab, text) }
}

// ## Solving

pub fn check_answer(tab: BrowserTab, street: Street) {
  fill_in(tab, street)
  tab.click("Check my answer")
}

pub fn cross_out_fish(tab: BrowserTab) {
  tab.click("Scratchpad: cross out what can't be true")
  tab.click(css(".pad .paint-red button", text: "fish"))
}

pub fn crossed_out_count(tab: BrowserTab) -> Int {
  if not tab.is_visible(css(".pad")) { tab.click("Scratchpad: cross out what can't be true") }
  tab.count(css(".pad [aria-pressed=true]"))
}

// ## A puzzle's status and send-backs

pub fn status(tab: BrowserTab) -> Text { tab.texts(css("main > header .badge")).join("") }
pub fn verdicts(tab: BrowserTab) -> List<Text> { tab.texts(css(".send-back .badge")) }

pub fn write_note(tab: BrowserTab, note: Str) {
  tab.click("Send back")
  tab.type("What's wrong?", note)
}

// ## The board

// Each row is its avatar's initial, a name and the totals, as in "A Ann 0 0 2 1".
pub fn board_rows(tab: BrowserTab) -> List<Text> {
  tab.texts(css("tbody th, tbody td")).chunks(5).map(row => row.join(" "))
}

// ## People

pub fn invite_by_form(office: BrowserTab, name: Str, email: Str) {
  office.type("Their name", name)
  office.type("Their email", email)
  office.click("Invite")
}

pub fn correct_name(office: BrowserTab, email: Str, name: Str) {
  office.click("Manage {email}")
  office.click("Correct name")
  office.type(css("dialog input"), name)
  office.click("Save name")
}
