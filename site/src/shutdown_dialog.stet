// The owner's last step. It says what is in the way, or else who would be cut off.
import calls
import icons { Icon }
import ../../share/board_rows { Question, TeamClock }
import ../../src/board { Board }
import ../../src/shutdown { CutOff }
import ./forms { Field, FormDialog }
import ./standing { AnswerBadge, Hold, OutOfReach, StandingBadge }
import ./words

// `out_of_reach` has the ids of teams.
pub view ShutdownButton(board: Board, out_of_reach: [Text]) {
  live has_teams = not board.teams.is_empty() or board.questions.any(it => it.answer is :silent)
  var is_open = false

  <button class.danger={board.outlook is :any_time and @has_teams} on.click={@is_open = true}>
    <Icon name={icons.power}/>"Shut down"
  </button>
  if @is_open {
    <ShutdownDialog board={board} out_of_reach={out_of_reach} on.close={@is_open = false}/>
  }
}

// The decision begins when this opens, since that's when the owner is shown the teams.
view ShutdownDialog(board: Board, out_of_reach: [Text], on.close) {
  live cut_off = board.teams.filter(team => team.standing is :expired(_))
  live protected = board.teams.filter(
    team => team.standing is :waiting | :running(_) or team.held_until is not none
  )
  live silent = board.questions.filter(it => it.answer is :silent)
  live overdue = @silent.filter(it => it.answer_date <= board.now)
  live answering = @silent.filter(it => board.now < it.answer_date)
  live decision = calls.deciding_on(CutOff {
    remaining: @cut_off.map(team => team.id),
    silent: @overdue.map(it => it.id),
  })

  <FormDialog title="Shut down {board.service.details.name}?" on.close={on.close()}>
    <form on.submit={await Server.shutdown.shut_down(board.service.id, @decision.seen, form)}>
      if not @protected.is_empty() or not @answering.is_empty() {
        <p class="alert warning">"Not yet. These teams are still owed notice."</p>
        <TeamList
          teams={@protected}
          silent={@answering}
          out_of_reach={out_of_reach}
          now={board.now}
        />
      } else if board.outlook is :not_before(date) {
        <p class="alert warning">
          "Not yet. The notice from its announcement runs until {words.deadline(date)}, so that every team has time to register."
        </p>
      } else if not @cut_off.is_empty() or not @overdue.is_empty() {
        <p class="alert danger">
          if @overdue.is_empty() {
            "These teams have no notice left, but haven't said that they've moved. A shutdown can't be undone."
          } else {
            "This would cut off {(@cut_off.size + @overdue.size).with_noun("team", "teams")}, of which {@overdue.size} never answered. A shutdown can't be undone."
          }
        </p>
        <TeamList teams={@cut_off} silent={@overdue} out_of_reach={out_of_reach} now={board.now}/>
      } else if board.teams.is_empty() {
        <p>
          "No team has registered, so make sure that they've heard. A shutdown can't be undone."
        </p>
      } else {
        <p>"Every team has moved. A shutdown can't be undone."</p>
      }
      <Field
        label="When it was switched off (optional)"
        hint="Use your own time zone, or leave this blank if it was just now. It can't be changed afterwards."
        name="switched_off_at"
        type="datetime-local"
        disabled={board.outlook is not :any_time}
      />
      <footer>
        // If the field began with the focus, a stray Enter would shut the service down.
        <button type="button" autofocus on.click={on.close()}>"Cancel"</button>
        <button class="danger" disabled={board.outlook is not :any_time}>
          "Shut down for good"
        </button>
      </footer>
    </form>
  </FormDialog>
}

view TeamList(teams: [TeamClock], silent: [Question], out_of_reach: [Text], now: Moment) {
  <ul class="list named">
    for team in teams {
      <li>
        <div>
          <strong>{team.name}</strong><small>"Registered {words.date(team.registered_at)}"</small>
          if team.held_until is some(end) { <Hold end={end}/> }
          if out_of_reach.has(team.id) { <OutOfReach/> }
        </div>
        <StandingBadge standing={team.standing} now={now}/>
      </li>
    }
    for question in silent {
      <li>
        <div>
          <strong>{question.name}</strong><small>"Asked {words.date(question.asked_at)}"</small>
          if now < question.answer_date { <Hold end={question.answer_date}/> }
          if out_of_reach.has(question.id) { <OutOfReach/> }
        </div>
        <AnswerBadge question={question} now={now}/>
      </li>
    }
  </ul>
}
