// The first screen.
import ./layout { Shell }

view WallScreen() at "/" in Shell {
  <h1>"The studio wall"</h1>
}
