// An outing's verdict.
import ../../share/timetable { Verdict }

pub view VerdictLabel(verdict: Verdict) {
  <span class="verdict" class.good={verdict.is_good}>{verdict.text}</span>
}
