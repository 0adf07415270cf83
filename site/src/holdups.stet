// A missing replacement that teams are waiting for.
import icons { Icon }
import locale
import ../../src/board { Board, Holdup }
import ./capability_forms { RecordButton }
import ./capability_list { Expected }

pub view HoldupRow(board: Board, holdup: Holdup) {
  <li>
    <span class="mark held"><Icon name={icons.pause}/></span>
    <div>
      <strong>{holdup.capability.details.name}</strong>
      <small>
        "Holds {locale.list(holdup.holds)}."
        if not holdup.would_start.is_empty() {
          " It's the last one missing for {locale.list(holdup.would_start)}."
        }
      </small>
    </div>
    <Expected capability={holdup.capability} now={board.now}/>
    if board.service.may_edit {
      <RecordButton board={board} capability={holdup.capability}/>
    }
  </li>
}
