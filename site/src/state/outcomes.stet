// What each layout comes to, as it's shown.
import ../rules/plan { Outcome }
import ../rules/scales
import ./workspace

// After, with Before's id on each piece that's paired. All that compares the two layouts goes by
// those ids, including who "still" sets the pace, so this is the After that's planned.
pub live paired_after = workspace.study.layout(:after).matched_to(workspace.study.before)

// With these apart from the rest of the study, a change to one layout doesn't plan the other again.
live today = workspace.study.before
live gait = workspace.study.gait

pub live before = Outcome.of(@today, @gait)
pub live after = Outcome.of(@paired_after, @gait)

// That of the layout that's being worked on.
pub live current = if workspace.version == :before { @before } else { @after }

// Both layouts are charted to one scale, so that a shorter cycle looks shorter.
pub live time_span =
  scales.time_span(max(cycle_time(@before), cycle_time(@after)), workspace.study.takt)

fn cycle_time(of: Outcome) -> Int { of.plan()?.ordinary.cycle.time else 0 }
