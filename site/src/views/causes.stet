// A cause always has the same color and icon, so that it doesn't go by color alone.
import icons { Icon }
import ../rules/blame { Cause }

pub view CauseIcon(cause: Cause) {
  match cause {
    :late_request => <Icon name={icons.alarm_clock}/>
    :queue => <Icon name={icons.hourglass}/>
    :early_drop => <Icon name={icons.trash_2}/>
    :unfinished => <Icon name={icons.circle_dashed}/>
  }
}

pub view CauseLabel(cause: Cause) {
  <span class="cause cause-{cause.name}"><CauseIcon cause={cause}/>{cause.label}</span>
}
