// What each layout comes to, as it's shown.
import ../rules/plan { Outcome }
import ../rules/scales
import ./workspace

pub live before = Outcome.of(workspace.study.before, workspace.study.gait)
pub live after = Outcome.of(workspace.study.layout(:after), workspace.study.gait)

// That of the layout that's being worked on.
pub live current = if workspace.version == :before { @before } else { @after }

// Both layouts are charted to one scale, so that a shorter cycle looks shorter.
pub live time_span =
  scales.time_span(max(cycle_time(@before), cycle_time(@after)), workspace.study.takt)

fn cycle_time(of: Outcome) -> Int { of.plan()?.ordinary.cycle.time else 0 }
