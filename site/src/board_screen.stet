// The first screen, which will have the open requests.
import ./layout { Shell }

view BoardScreen() at "/" in Shell {
  <title>"Requests"</title>
  <h1>"Requests"</h1>
}
