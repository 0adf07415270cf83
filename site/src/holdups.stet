// A missing replacement that teams are waiting for.
import locale
import ../../src/board { Board, Holdup }
import ./capability_forms { RecordButton }
import ./capability_list { Expected }
import ./standing { StandingMark }

pub view HoldupRow(board: Board, holdup: Holdup, on.record) {
  live need_more = holdup.holds.filter(name => not holdup.would_start.has(name))

  <li class="entry">
    <StandingMark standing={:waiting}/>
    <div>
      <strong>{holdup.capability.details.name}</strong>
      <small class="counts">
        "Holds {holdup.holds.size.with_noun("clock", "clocks")}, and is the last one missing for {holdup.would_start.size}."
      </small>
      <FewNames names={holdup.holds}>
        if not holdup.would_start.is_empty() {
          <small class="only">"Waiting only for this: {locale.list(holdup.would_start)}"</small>
        }
        if not @need_more.is_empty() {
          <small>"Waiting for others too: {locale.list(@need_more)}"</small>
        }
      </FewNames>
    </div>
    <div class="row">
      <Expected capability={holdup.capability} now={board.now}/>
      if board.service.may_edit {
        <RecordButton capability={holdup.capability} on.record={on.record()}/>
      }
    </div>
  </li>
}

const most_named = 5

// `children` has all the names. If they're many, the first few stand in until the reader asks.
pub view FewNames(names: [Text], prefix: Str = "", children: view()) {
  var is_open = false

  if @is_open or names.size <= most_named {
    children()
  } else {
    <small>"{prefix}{names[..most_named].join(", ")}, and {names.size - most_named} more"</small>
  }
  if names.size > most_named {
    <small>
      <button class="link" aria-expanded={@is_open} on.click={@is_open = not @is_open}>
        if @is_open { "Show fewer" } else { "Show all {names.size}" }
      </button>
    </small>
  }
}
