// Every team's deadline for one service.
import fields
import locale
import extra/data_table
import ../../share/board_rows { TeamClock }
import ../../src/board { Board }
import ./standing { Hold, OutOfReach, StandingBadge }
import ./timeline { Legend, Scale, Timeline }
import ./words

// What the table sorts by. `place` is the team's position on the board, which is by urgency.
data Row { id: Text, name: Text, place: Int, deadline: Moment? }

Row is fields.Fields

fn rows_of(board: Board) -> List<Row> {
  List.filled_by(board.teams.size, place => {
    team = board.teams[place]
    Row { id: team.id, name: team.name, place, deadline: team.standing.deadline() }
  })
}

// `out_of_reach` has the ids of teams.
pub view ClockTable(board: Board, out_of_reach: [Text]) {
  live scale = Scale(board)
  live columns = [
    data_table.column("name", "Team", cell_class: "wrap"),
    data_table.column("standing", "Clock", cell_class: "card-top", has_data: false),
    data_table.column("deadline", "Deadline", cell_class: "wrap"),
    data_table.column("timeline", @scale.label(), cell_class: "wide-only", has_data: false),
  ]
  live table = data_table.table(rows_of(board), row => row.id, @columns)

  <data_table.Table
    table={@table}
    label="Deadlines"
    id="clocks"
    empty={
      if board.service.may_edit {
        "No team has registered yet. Send them this page's address."
      } else {
        "No team has registered."
      }
    }
  >
    view cell(row, field) {
      team = board.teams.get(row.place) else return
      match field {
        "name" => <div class="two-lines">
          <a href="/teams/{team.id}">{team.name}</a>
          <small>{team.uses.join(", ")}</small>
          if out_of_reach.has(team.id) { <OutOfReach/> }
        </div>
        "standing" => <StandingBadge standing={team.standing} now={board.now}/>
        "deadline" => <Deadline team={team}/>
        else => <Timeline board={board} team={team} scale={@scale}/>
      }
    }
  </data_table.Table>
  if @table.page_count > 1 { <data_table.Footer table={@table}/> }
  if not board.teams.is_empty() {
    <Legend is_shut_down={board.service.shut_down_at is not none}/>
  }
}

view Deadline(team: TeamClock) {
  <div class="two-lines deadline">
    match team.standing {
      :waiting => <small>"Waiting for {locale.list(team.waiting_for)}"</small>
      :running(end) | :expired(end) => {
        <span>{words.date(end)}</span>
        <small>{locale.moment_time(end)}</small>
        if team.held_until is some(date) { <Hold end={date}/> }
      }
      :moved(at) => <small>"Moved {words.date(at)}"</small>
    }
  </div>
}
