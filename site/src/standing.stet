// The color and the icon that go with each standing.
import icons { Icon }
import ../../share/notice { Standing }
import ./words

pub table tone(standing: Standing) -> Literal {
  :waiting    => "held"
  :running(_) => "running"
  :expired(_) => "ended"
  :moved(_)   => "done"
}

pub view StandingMark(standing: Standing) {
  <span class="mark {tone(standing)}">
    match standing {
      :waiting => <Icon name={icons.pause}/>
      :running(_) => <Icon name={icons.hourglass}/>
      :expired(_) => <Icon name={icons.triangle_alert}/>
      :moved(_) => <Icon name={icons.check}/>
    }
  </span>
}

pub view StandingBadge(standing: Standing, now: Moment) {
  <span class="badge standing {tone(standing)}">{words.standing(standing, now)}</span>
}

pub view OutOfReach() {
  <small class="out-of-reach">
    <Icon name={icons.mail_x}/>"Nobody in this team can be reached"
  </small>
}
