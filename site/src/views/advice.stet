// Where the selected piece could go, and what that would gain.
import ../rules/plan { Plan }
import ../rules/study { Version }
import ../rules/survey { Trial }
import ../rules/wording { seconds }
import ../state/edits
import ../state/hints
import ../state/outcomes
import ../state/selection
import ../state/workspace

// These are drawn on the floor. The more walking a place saves, the larger its dot is.
pub view BetterPlaces(plan: Plan) {
  least = hints.better.map(it => it.walking).min() else return

  <g class="places" aria-hidden="true">
    for i, trial in hints.better key i {
      middle = trial.placed.center()
      saved = plan.average.walking - trial.walking
      share = if saved > 0 { F64(saved) / F64(plan.average.walking - least) } else { 0.0 }
      <circle
        class={if trial.raises_output(plan) { "pays" } else { "idles" }}
        cx={middle.x}
        cy={middle.y}
        r={3.0 + 8.0 * share}
      />
    }
  </g>
}

// The line under the floor.
pub view Advice() {
  <div class="advice">
    if selection.piece is none or outcomes.current is :stuck(_) {
      <p>{instructions(workspace.version, workspace.study.after is not none)}</p>
    } else if hints.is_searching {
      <p>"Trying it all over the floor…"</p>
    } else if hints.better.first() is some(best) and outcomes.current is :planned(found) {
      <Suggestion best={best} plan={found}/>
    } else {
      <p>"No better place was found for it, facing this way."</p>
    }
  </div>
}

table instructions(version: Version, has_proposal: Bool) -> Str {
  :before | false => "Lay out the cell as it is today, and then try your ideas in After."
  :before | true  => "This is the cell as it is today. Changes here don't carry over unless you select a piece and press “Copy to After”."
  :after  | _     => "Drag a machine to move it, or its number to mark where the operator stands."
}

view Suggestion(best: Trial, plan: Plan) {
  <p>"Centered on a dot:"</p>
  <ul class="key"><li class="pays">"More output"</li><li class="idles">"Only less walking"</li></ul>
  <button class="small" on.click={edits.change_layout(it => it.put(best.placed))}>
    if best.walking < plan.average.walking {
      "Move it to walk {seconds(plan.average.walking - best.walking)} less"
    } else {
      "Move it to cut {seconds(plan.average.time - best.time)} from the average cycle"
    }
  </button>
}
