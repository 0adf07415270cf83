// A team ticks the capabilities that it uses, and sees what its deadline would be.
import editing { Draft }
import ../../share/notice
import ../../src/board { Board, TeamClock, TeamName }
import ../../src/registrations
import ./forms { FormButtons, FormDialog }
import ./words

pub view RegisterDialog(board: Board, team: TeamName, on.close) {
  var draft = Draft<List<Text>>.blank()

  <FormDialog title="What does {team.name} use?" on.close={on.close()}>
    <form
      edits={edit @draft}
      key={team.id}
      on.submit={
        await Server.registrations.register(board.service.id, team.id, form)
        on.close()
      }
    >
      <Ticks board={board} team_id={team.id} uses={edit @draft}/>
      <FormButtons submit="Register" on.cancel={on.close()}/>
    </form>
  </FormDialog>
}

pub view ChangeUsesDialog(board: Board, team: TeamClock, on.close) {
  var draft = Draft.of(team.registration.uses)

  <FormDialog title="What does {team.name} use?" on.close={on.close()}>
    <form
      edits={edit @draft}
      key={team.id}
      on.submit={
        await Server.registrations.change_uses(board.service.id, team.id, form)
        on.close()
      }
    >
      <Ticks board={board} team_id={team.id} uses={edit @draft}/>
      <FormButtons submit="Save" on.cancel={on.close()}/>
    </form>
  </FormDialog>
}

view Ticks(board: Board, team_id: Text, edit uses: Draft<List<Text>>) {
  live listed_ids = board.capabilities.map(capability => capability.id)

  // A capability that the owner removes meanwhile has no box left to untick.
  task forget_removed {
    restart on @listed_ids

    @uses.retain(id => @listed_ids.has(id.text()))
  }

  <div class="ticks" role="group" aria-label="Capabilities">
    for capability in board.capabilities {
      <div class="row">
        <label>
          <input type="checkbox" checked={edit @uses} value={capability.id}/>
          {capability.details.name}
        </label>
        if capability.replacement is some(replacement) {
          <span class="badge success end">"Replaced {words.date(replacement.arrived_at)}"</span>
        } else {
          <span class="badge warning end">"No replacement yet"</span>
        }
        if not capability.details.description.is_blank() {
          <small class="muted">{capability.details.description}</small>
        }
      </div>
    }
  </div>
  <p class="alert" role="status">{preview(board, team_id, @uses.value() else [])}</p>
}

fn preview(board: Board, team_id: Str, uses: [Text]) -> Text {
  if uses.is_empty() {
    return "Tick everything that you rely on, to see your deadline."
  }

  arrivals = board.capabilities.filter(it => uses.has(it.id)).map(it => it.replacement?.arrived_at)
  end = notice.deadline(arrivals, board.service.details.notice_days)
    else return "You'll have no deadline until all of these have a replacement."

  // An asked team that saves these ticks has its hold, even if it had said no.
  answer_date = board.questions.first_where(it => it.id == team_id)?.answer_date
  held_until = notice.outlasting(answer_date, end, board.now)
  hold = words.hold(board.service.details.name, held_until)
  if board.now < end {
    "You'll have {words.days_until(end, board.now)} left, until {words.deadline(end)}.{hold}"
  } else if held_until is not none {
    "Notice for these ran out on {words.date(end)}.{hold}"
  } else {
    "Notice for these ran out on {words.date(end)}, so the service could be shut down at any time."
  }
}
