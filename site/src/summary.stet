// The figures at the top of a service's screen.
import locale
import ../../share/in_the_way { is_awaited }
import ../../share/notice { Outlook }
import ../../src/board { Board }
import ./words

pub view Summary(board: Board) {
  live waiting = board.teams.count(team => team.standing is :waiting)
  live running = board.teams.count(team => team.standing is :running(_))
  live expired = board.teams.count(team => team.standing is :expired(_))
  live moved = board.teams.count(team => team.standing is :moved(_))
  live silent = board.questions.count(it => it.answer is :silent)

  <dl class="stats">
    <div id="earliest">
      if board.service.shut_down_at is some(at) {
        <dt>"Shut down"</dt>
        <dd>{words.date(at)}</dd>
        <dd>"At {locale.moment_time(at)}"</dd>
        <dd>"This record is closed"</dd>
      } else {
        <dt>"Earliest shutdown"</dt>
        <dd>{earliest_shutdown(board.outlook)}</dd>
        <dd>{reason(board)}</dd>
      }
    </div>
    <div>
      <dt>"Notice for every team"</dt>
      <dd id="promise">{notice.in_days(board.service.details.notice_days)}</dd>
      <dd>"From its last replacement"</dd>
    </div>
    <div id="held">
      <dt>"Clocks held still"</dt>
      <dd>"{@waiting}"</dd>
      <dd class.warning={@waiting > 0}>
        {board.holdups.size.with_noun("replacement needed", "replacements needed")}
      </dd>
    </div>
    <div id="progress">
      <dt>"Teams moved"</dt>
      <dd>"{@moved} of {board.teams.size}"</dd>
      <dd>"{@running} on notice, {@expired} past it"</dd>
    </div>
    if not board.questions.is_empty() {
      <div id="silent">
        <dt>"Silent teams"</dt>
        <dd>"{@silent}"</dd>
        <dd class.warning={@silent > 0}>"Of {board.questions.size} asked"</dd>
      </div>
    }
  </dl>
}

pub fn earliest_shutdown(outlook: Outlook) -> Text {
  match outlook {
    :no_date => "No date yet"
    :not_before(date) => words.date(date)
    :any_time => "Any time"
  }
}

fn announcement_end(board: Board) -> Moment {
  notice.announcement_end(board.service.announced_at, board.service.details.notice_days)
}

fn reason(board: Board) -> Text {
  match board.outlook {
    :no_date => {
      soonest = board.now + notice.day * board.service.details.notice_days
      "{words.date(soonest)} if all were ready today"
    }
    :not_before(date) if date == announcement_end(board) =>
      "{notice.in_days(board.service.details.notice_days)} from the announcement"
    :not_before(date) if board.questions.any(it => is_awaited(it, board.now)) =>
      "In {words.days_until(date, board.now)}, unless teams move or say no"
    :not_before(date) if board.now < announcement_end(board) =>
      "In {words.days_until(date, board.now)}, or {words.date(announcement_end(board))} if all move"
    :not_before(date) => "In {words.days_until(date, board.now)}, or when all have moved"
    :any_time if board.questions.any(it => it.answer is :silent) => "No team has time left"
    :any_time if board.teams.is_empty() => "No team has registered"
    :any_time => "No team has notice left"
  }
}
