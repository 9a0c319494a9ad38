import ../rules/cycle { Cycle }
import ../rules/wording { seconds }

// One cycle, split into work, walking and waiting. `scale` is the time that fills the whole width.
pub view TimeBar(label: Str, cycle: Cycle, scale: Int) {
  fn percent(time: Int) -> F64 { F64(time) * 100.0 / F64(scale) }

  <div class="time-bar">
    <p class="total"><span>"{label} "</span><b>{seconds(cycle.time)}</b></p>
    <div class="bar" aria-hidden="true">
      <i class="work" style.width="{percent(cycle.work)}%"></i>
      <i class="walk" style.width="{percent(cycle.walking)}%"></i>
      <i class="wait" style.width="{percent(cycle.waiting)}%"></i>
    </div>
    <ul class="key">
      <li class="work">"Work {seconds(cycle.work)}"</li>
      <li class="walk">"Walk {seconds(cycle.walking)}"</li>
      <li class="wait">"Wait {seconds(cycle.waiting)}"</li>
    </ul>
  </div>
}
