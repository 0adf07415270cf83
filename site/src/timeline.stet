// Draws a team's wait and its notice as bars, on a scale that all of a service's teams share.
import ../../share/board_rows { TeamClock }
import ../../share/notice
import ../../src/board { Board }
import ./standing { tone }
import ./words

pub data Scale { from: Moment, to: Moment }

// The scale runs from the announcement to the end of the last bar, or to today if that's later.
pub fn Scale.new(board: Board) -> Scale {
  from = board.service.announced_at
  ends = board.teams.flat_map(team => bars(board, team)).map(bar => bar.to)
  Scale { from, to: max(ends.max() else from, max(board.now, from + notice.day)) }
}

fn Scale.percent(self, length: Duration) -> F64 {
  100.0 * length.float_seconds() / (@to - @from).float_seconds()
}

data Bar { kind: Literal, from: Moment, to: Moment }

fn bars(board: Board, team: TeamClock) -> List<Bar> {
  promise = notice.day * board.service.details.notice_days
  match team.standing {
    :waiting => [
      Bar { kind: "held", from: team.registered_at, to: board.now },
      Bar { kind: "owed", from: board.now, to: board.now + promise },
    ]
    :running(end) | :expired(end) => [
      Bar { kind: "held", from: team.registered_at, to: end - promise },
      Bar { kind: tone(team.standing), from: end - promise, to: end },
    ]
    :moved(at) => [Bar { kind: "done", from: team.registered_at, to: at }]
  }
}

// The row's other cells say the same in words.
pub view Timeline(board: Board, team: TeamClock, scale: Scale) {
  live today = scale.percent(board.now - scale.from)

  <svg class="timeline" aria-hidden="true">
    // A team that registered after its last replacement never waited.
    for i, bar in bars(board, team).filter(it => it.from < it.to) key i {
      <rect
        class="bar {bar.kind}"
        x="{scale.percent(bar.from - scale.from)}%"
        width="{scale.percent(bar.to - bar.from)}%"
        y="12"
        height="12"
        rx="3"
      />
    }
    <line class="today" x1="{@today}%" x2="{@today}%" y1="-8" y2="44"/>
  </svg>
}

pub fn Scale.label(self) -> Text { "{words.date(@from)} to {words.date(@to)}" }

pub view Legend(is_shut_down: Bool) {
  <p class="legend wide-only" aria-hidden="true">
    <LegendItem kind="held" label="Waiting for a replacement"/>
    <LegendItem kind="owed" label="Notice still owed"/>
    <LegendItem kind="running" label="On notice"/>
    <LegendItem kind="ended" label="Notice ended"/>
    <LegendItem kind="done" label="Until it moved"/>
    <span>
      <svg width="4" height="14"><line class="today" x1="2" x2="2" y2="14"/></svg>
      if is_shut_down { "Shutdown" } else { "Today" }
    </span>
  </p>
}

view LegendItem(kind: Literal, label: Str) {
  <span>
    <svg width="22" height="14">
      <rect class="bar {kind}" x="1" y="2" width="20" height="10" rx="3"/>
    </svg>
    {label}
  </span>
}
