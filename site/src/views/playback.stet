// The operator and the machines in motion, and the controls for them.
import icons { Icon }
import ../rules/motion { Activity, Operator }
import ../rules/plan { Lap }
import ../rules/wording { seconds }
import ../state/player

table caption(activity: Activity) -> Str {
  :wait => "Waiting for"
  :work => "Working at"
  :walk => "Walking to"
}

// These stay when there's no loop, or the floor would jump in the middle of a drag.
pub view PlayerControls(lap: Lap?) {
  last = (lap?.cycle.time else 1) - 1
  now = (player.time else 0.0).floor().to_int_clamped(0, last)

  <div class="player">
    <button disabled={lap is none} on.click={player.toggle()}>
      if player.is_playing {
        <Icon name={icons.pause}/>"Pause"
      } else {
        <Icon name={icons.play}/>"Play"
      }
    </button>
    <select aria-label="Playing speed" value={player.speed} on.change={player.set_speed(value)}>
      for speed in [1, 5, 15] { <option value="{speed}">"{speed}×"</option> }
    </select>
    <input
      type="range"
      aria-label="Moment in the cycle"
      aria-valuetext={seconds(now)}
      min="0"
      max={last}
      disabled={lap is none}
      value={now}
      on.input={player.pause_at(value)}
    />
    <p class="caption">
      if player.time is some(time) and lap is some(found) {
        operator = motion.operator_at(found, time)
        "{seconds(now)} · {caption(operator.activity)} {operator.station}"
      } else {
        "Watch the operator go round"
      }
    </p>
  </div>
}

// This is drawn over the floor.
pub view Scene(lap: Lap, time: F64) {
  <g class="scene" aria-hidden="true">
    for i, leg in lap.legs key i {
      done = motion.progress_at(lap, i, time) else continue
      machine = leg.station.piece
      length = F64(machine.width) * 0.8
      <g
        class="running kind-{machine.kind.name}"
        transform="translate({machine.x + machine.width / 10} {machine.y + machine.depth - 11})"
      >
        <rect class="track" width={length} height="7" rx="3"/>
        <rect class="done" width={length * done} height="7" rx="3"/>
      </g>
    }
    <Person operator={motion.operator_at(lap, time)}/>
  </g>
}

// Someone in a cap, seen from above.
view Person(operator: Operator) {
  pose = operator.pose

  <g
    class="person is-{operator.activity.name}"
    transform="translate({pose.x} {pose.y}) rotate({pose.heading})"
  >
    <circle class="halo" r="30"/>
    if operator.activity == :work { <path class="arms" d="M0-19 28-11M0 19 28 11"/> }
    <ellipse rx="12" ry="25"/>
    <path class="cap" d="M6-9Q20-9 20 0T6 9Z"/>
    <circle class="cap" r="11"/>
  </g>
}
