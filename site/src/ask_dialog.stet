// The owner picks the teams to ask whether they use a service.
import icons { Icon }
import text_search
import widgets/combobox { Option }
import ../../share/notice
import ../../src/board { Board }
import ../../src/questions
import ../../src/teams { ListedTeam }
import ./forms { FormDialog }
import ./words

pub view AskButton(board: Board) {
  var is_open = false

  if not board.capabilities.is_empty() {
    <button on.click={@is_open = true}><Icon name={icons.mail}/>"Ask teams"</button>
  }
  if @is_open { <AskDialog board={board} on.close={@is_open = false}/> }
}

fn not_yet_asked(board: Board, listed: [ListedTeam]) -> List<Option> {
  known = Set.of(board.teams.map(it => it.id) + board.questions.map(it => it.id))
  listed
    .filter(team => team.id != board.service.owner_team_id and not known.has(team.id))
    .map(team => Option { value: team.id, label: team.name })
}

view AskDialog(board: Board, on.close) {
  var search = ""
  var picked: List<Option> = []

  live listed = Server.teams.list()
  live candidates = @listed.map(all => not_yet_asked(board, all))
  live found = @candidates.map(all => all.filter(it => text_search.contains(it.label, @search)))

  // One that has been disbanded meanwhile would have the whole request refused.
  live open_ids = Set.of((@candidates else []).map(it => it.value))
  live chosen = @picked.filter(it => @open_ids.has(it.value))

  live answer_date = notice.answer_date(board.now, board.service.details.notice_days)

  <FormDialog title="Who might use {board.service.details.name}?" on.close={on.close()}>
    // This is outside the form, so that Enter in the search asks nobody.
    <div class="stack picker">
      <div class="candidates">
        <combobox.MultiSelect
          aria-label="Teams to ask"
          placeholder="Search by name"
          autofocus
          chosen={@chosen}
          options={@found}
          no_options="No such team is left to ask"
          on.search={@search = value}
          on.change={@picked = value}
        />
      </div>
      if @candidates is some(all) {
        <div class="row">
          if all.is_empty() {
            <span class="muted">"Every other team has been asked, or has registered."</span>
          } else {
            <button class="small" on.click={@picked = all}>"Pick all {all.size}"</button>
          }
          if not @chosen.is_empty() {
            <button class="small ghost" on.click={@picked = []}>"Clear"</button>
          }
        </div>
      }
    </div>
    <form
      on.submit={
        await Server.questions.ask(board.service.id, @chosen.map(it => it.value))
        on.close()
      }
    >
      <p class="alert">
        "Each team is mailed, and can hold the shutdown until {words.date(@answer_date)}. A question can't be withdrawn."
      </p>
      <footer>
        <button type="button" on.click={on.close()}>"Cancel"</button>
        <button class="primary" disabled={@chosen.is_empty()}>
          "Ask {@chosen.size.with_noun("team", "teams")}"
        </button>
      </footer>
    </form>
  </FormDialog>
}
