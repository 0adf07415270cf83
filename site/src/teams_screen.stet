// Every team, with the user's own first.
import avatar { Avatar }
import icons { Icon }
import locale
import ../../src/teams { ListedTeam }
import ./forms { Field, FormButtons, FormDialog }
import ./layout { Shell }

view TeamsScreen() at "/teams" in Shell {
  live all = await Server.teams.list()
  live mine = @all.filter(team => team.is_mine)
  live others = @all.filter(team => not team.is_mine)
  var is_adding = false

  <title>"Teams"</title>
  <header>
    <hgroup>
      <h1>"Teams"</h1>
      <p>"Only a team's members can say what it uses, or that it has moved."</p>
    </hgroup>
    <button class="primary" on.click={@is_adding = true}>
      <Icon name={icons.plus}/>"Start a team"
    </button>
  </header>
  <section id="my-teams">
    <h2>"Your teams"</h2>
    if @mine.is_empty() {
      <p class="empty">
        "You aren't in a team yet. Ask to join yours, or start it if it isn't listed."
      </p>
    }
    <ul class="list">
      for team in @mine { <TeamRow team={team}/> }
    </ul>
  </section>
  if not @others.is_empty() {
    <section id="other-teams">
      <h2>"Other teams"</h2>
      <ul class="list">
        for team in @others { <TeamRow team={team}/> }
      </ul>
    </section>
  }
  if @is_adding { <NewTeamDialog on.close={@is_adding = false}/> }
}

view TeamRow(team: ListedTeam) {
  <li>
    <Avatar name={team.name}/>
    <div>
      <a href="/teams/{team.id}"><strong>{team.name}</strong></a>
      <small>{locale.list(team.members)}</small>
    </div>
  </li>
}

view NewTeamDialog(on.close) {
  <FormDialog title="New team" on.close={on.close()}>
    <form
      on.submit={
        _ = await Server.teams.create(form)
        on.close()
      }
    >
      <Field label="Team name" name="name" required autofocus autocomplete="off"/>
      <FormButtons submit="Start team" on.cancel={on.close()}/>
    </form>
  </FormDialog>
}
