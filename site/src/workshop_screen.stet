// The first screen.
import ./layout { Shell }

view WorkshopScreen() at "/" in Shell {
  <title>"Workshop"</title>
  <h1>"Workshop"</h1>
}
