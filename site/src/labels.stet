// Small pieces that read the same wherever they're shown.
import icons { Icon }
import ../../share/directions { Direction }
import ../../share/timetable { Verdict }
import ../../share/words

pub view DirectionLabel(direction: Direction) {
  <span class="direction way-{direction.name}">
    match direction {
      :forward => <Icon name={icons.arrow_right}/>
      :back => <Icon name={icons.arrow_left}/>
      :side_path => <Icon name={icons.arrow_down}/>
      :at_exit => <Icon name={icons.check}/>
      :wait => <Icon name={icons.hourglass}/>
      :no_way => <Icon name={icons.x}/>
    }
    {direction.label}
  </span>
}

// `minutes` is none if there's no way off. At an exit, this draws nothing.
pub view RetreatTime(minutes: Int?, is_too_far: Bool) {
  match minutes {
    none => <strong class="over"><small>"too far"</small></strong>
    some(time) if is_too_far => <strong class="over">
      {words.duration(time)}<small>" too far"</small>
    </strong>
    some(time) => if time > 0 { {words.duration(time)} }
  }
}

pub view VerdictLabel(verdict: Verdict) {
  <span class="verdict" class.good={verdict.is_good}>{verdict.text}</span>
}
