// The first screen.
import ./layout { Shell }

view OverviewScreen() at "/" in Shell {
  <h1>"Which board runs this?"</h1>
  <a href="/mods">"See the modifications"</a>
}
