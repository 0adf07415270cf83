// The color and the icon that go with each standing, and with each answer.
import icons { Icon }
import ../../share/board_rows { Answer, Question }
import ../../share/in_the_way
import ../../share/notice { Standing }
import ./words

pub table tone(standing: Standing) -> Literal {
  :waiting    => "held"
  :running(_) => "running"
  :expired(_) => "ended"
  :moved(_)   => "done"
}

pub view StandingMark(standing: Standing) {
  <span class="mark {tone(standing)}">
    match standing {
      :waiting => <Icon name={icons.pause}/>
      :running(_) => <Icon name={icons.hourglass}/>
      :expired(_) => <Icon name={icons.triangle_alert}/>
      :moved(_) => <Icon name={icons.check}/>
    }
  </span>
}

pub view StandingBadge(standing: Standing, now: Moment) {
  <span class="badge standing {tone(standing)}">{words.standing(standing, now)}</span>
}

table answer_tone(answer: Answer, is_overdue: Bool) -> Literal {
  :silent        | false => "held"
  :silent        | true  => "ended"
  :registered(_) | _     => "running"
  :moved(_)      | _     => "done"
  :said_no(_)    | _     => "quiet"
}

pub view AnswerBadge(question: Question, now: Moment) {
  live is_overdue = in_the_way.is_overdue(question, now)

  <span class="badge standing {answer_tone(question.answer, @is_overdue)}">
    {words.answer(question.answer, @is_overdue)}
  </span>
}

pub view Hold(end: Moment) {
  <small class="hold">"Holds the shutdown until {words.deadline(end)}"</small>
}

pub view OutOfReach() {
  <small class="out-of-reach">
    <Icon name={icons.mail_x}/>"Nobody in this team can be reached"
  </small>
}
