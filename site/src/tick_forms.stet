// A team ticks the capabilities that it uses, and sees what its deadline would be.
import ../../share/board_rows { TeamClock }
import ../../share/notice
import ../../share/ticks
import ../../src/board { Board, TeamName }
import ../../src/registrations
import ./forms { FormButtons, FormDialog }
import ./words

pub view RegisterDialog(board: Board, team: TeamName, on.close) {
  <FormDialog title="What does {team.name} use?" on.close={on.close()}>
    <TicksForm
      key={team.id}
      board={board}
      team_id={team.id}
      submit="Register"
      on.save={
        await Server.registrations.register(board.service.id, team.id, ticks.apply([], value))
        on.close()
      }
      on.cancel={on.close()}
    />
  </FormDialog>
}

pub view ChangeUsesDialog(board: Board, team: TeamClock, on.close) {
  <FormDialog title="What does {team.name} use?" on.close={on.close()}>
    <TicksForm
      key={team.id}
      board={board}
      team_id={team.id}
      saved={team.registration.uses}
      submit="Save"
      on.save={
        await Server.registrations.change_uses(board.service.id, team.id, value)
        on.close()
      }
      on.cancel={on.close()}
    />
  </FormDialog>
}

// This keeps only what the person changed, so each other box follows what a teammate saves. A Draft
// would treat the whole list as one value, and make them choose between theirs and the teammate's.
view TicksForm(
  board: Board,
  team_id: Text,
  saved: [Text] = [],
  submit: Str,
  on.save: ticks.Changes,
  on.cancel,
) {
  var changes: ticks.Changes = Map()
  live uses = ticks.apply(saved, @changes)
  live listed_ids = board.capabilities.map(capability => capability.id)

  // A capability that the owner removes meanwhile has no box left to untick.
  task forget_removed {
    restart on @listed_ids

    @changes.retain((id, _) => @listed_ids.has(id))
  }

  // A box that's put back as it's saved is no longer their change.
  fn set(id: Text, is_ticked: Bool) {
    if is_ticked == saved.has(id) {
      @changes.retain((other, _) => other != id)
    } else {
      @changes[id] = is_ticked
    }
  }

  <form on.submit={await on.save(@changes)}>
    <div class="ticks" role="group" aria-label="Capabilities">
      for capability in board.capabilities {
        <div class="row">
          <label>
            <input
              type="checkbox"
              checked={@uses.has(capability.id)}
              on.change={set(capability.id, checked)}
            />
            {capability.details.name}
          </label>
          if capability.replacement is some(replacement) {
            <span class="badge success end">"Replaced {words.date(replacement.arrived_at)}"</span>
          } else {
            <span class="badge warning end">"No replacement yet"</span>
          }
          if not capability.details.description.is_blank() {
            <small class="muted">{capability.details.description}</small>
          }
        </div>
      }
    </div>
    <p class="alert" role="status">{preview(board, team_id, @uses)}</p>
    <FormButtons submit={submit} on.cancel={on.cancel()}/>
  </form>
}

fn preview(board: Board, team_id: Str, uses: [Text]) -> Text {
  if uses.is_empty() {
    return "Tick everything that you rely on, to see your deadline."
  }

  arrivals = board.capabilities.filter(it => uses.has(it.id)).map(it => it.replacement?.arrived_at)
  end = notice.deadline(arrivals, board.service.details.notice_days)
    else return "You'll have no deadline until all of these have a replacement."

  // An asked team that saves these ticks has its hold, even if it had said no.
  answer_date = board.questions.first_where(it => it.id == team_id)?.answer_date
  held_until = notice.outlasting(answer_date, end, board.now)
  hold = words.hold(board.service.details.name, held_until)
  if board.now < end {
    "You'll have {words.days_until(end, board.now)} left, until {words.deadline(end)}.{hold}"
  } else if held_until is not none {
    "Notice for these ran out on {words.date(end)}.{hold}"
  } else {
    "Notice for these ran out on {words.date(end)}, so the service could be shut down at any time."
  }
}
