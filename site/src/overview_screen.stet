// The first screen.
import icons { Icon }
import ../../src/teams
import ./layout { Shell }
import ./service_forms { AnnounceDialog }

view OverviewScreen() at "/" in Shell {
  live all_teams = await Server.teams.list()
  live my_teams = @all_teams.filter(team => team.is_mine)
  var is_announcing = false

  <title>"Fair Notice"</title>
  <header>
    <h1>"Overview"</h1>
    if not @my_teams.is_empty() {
      <button class="primary" on.click={@is_announcing = true}>
        <Icon name={icons.plus}/>"Retire a service"
      </button>
    }
  </header>
  if @my_teams.is_empty() {
    <div class="empty">
      <p>"Teams own services and use them, so begin by joining yours or starting it."</p>
      <a class="button primary" href="/teams">"Find your team"</a>
    </div>
  }
  if @is_announcing {
    <AnnounceDialog my_teams={@my_teams} on.close={@is_announcing = false}/>
  }
}
