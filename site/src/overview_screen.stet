// The first screen.
import ./layout { Shell }

view OverviewScreen() at "/" in Shell {
  <h1>"Overview"</h1>
  <p class="empty"><a href="/teams">"Find your team"</a></p>
}
