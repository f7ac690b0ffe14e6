// The page. Each screen is a view with an address. To add one, write it in a file of its own and
// import that file here.
import calls { CallError }
import site
import ../../share/streets { Home }
import ./houses { StreetPicture }
import ./layout { Layout }
import ./account_screen
import ./board_screen
import ./book_screen
import ./people_screen
import ./puzzle_screen
import ./repair_screen
import ./reset_screens
import ./sign_in { SignInForm }
import ./workshop_screen
import ./write_screen

// The page's settings, which an ordinary app leaves as they are.
const config = site.Config {}

// This takes a screen's place if there's no such address, or if a query that the screen awaits is
// refused.
view ErrorPage(error: CallError) at else in Layout {
  <div class="stack porch">
    // If a session has just ended, the layout is already offering a sign-in.
    if error.kind is :signed_out and not Server.session_ended {
      <Greeting/>
      <SignInForm/>
    } else {
      <h1>{error.message}</h1>
      <a href="/">"Go to the workshop"</a>
    }
  </div>
}

const welcome_street: List<Home> = [
  Home { neighbor: :ada, pet: :cat },
  Home { neighbor: :femi, pet: :rabbit },
  Home { neighbor: :hana, pet: :turtle },
  Home { neighbor: :gus, pet: :bird },
]

view Greeting() {
  <div class="stack sign-in">
    <hgroup>
      <h1>"Puzzle Club"</h1>
      <p>"Write a logic puzzle, and see if your classmates can find a second solution."</p>
    </hgroup>
    <StreetPicture homes={welcome_street} label="A puzzle's street" is_small={true}/>
  </div>
}
