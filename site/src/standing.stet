// The color and the icon that go with each standing.
import icons { Icon }
import ../../share/notice { Standing }

pub table tone(standing: Standing) -> Literal {
  :waiting    => "held"
  :running(_) => "running"
  :expired(_) => "ended"
  :moved(_)   => "done"
}

pub view StandingMark(standing: Standing) {
  <span class="mark {tone(standing)}">
    match standing {
      :waiting => <Icon name={icons.pause}/>
      :running(_) => <Icon name={icons.hourglass}/>
      :expired(_) => <Icon name={icons.triangle_alert}/>
      :moved(_) => <Icon name={icons.check}/>
    }
  </span>
}
