// A missing replacement that teams are waiting for.
import locale
import ../../src/board { Board, Holdup }
import ./capability_forms { RecordButton }
import ./capability_list { Expected }
import ./standing { StandingMark }

pub view HoldupRow(board: Board, holdup: Holdup, on.record) {
  <li class="entry">
    <StandingMark standing={:waiting}/>
    <div>
      <strong>{holdup.capability.details.name}</strong>
      <small>
        "Holds {locale.list(holdup.holds)}."
        if not holdup.would_start.is_empty() {
          " It's the last one missing for {locale.list(holdup.would_start)}."
        }
      </small>
    </div>
    <div class="row">
      <Expected capability={holdup.capability} now={board.now}/>
      if board.service.may_edit {
        <RecordButton capability={holdup.capability} on.record={on.record()}/>
      }
    </div>
  </li>
}
