// The study that's open, and which of its layouts is being worked on.
import storage
import ../rules/example
import ../rules/plan { Outcome }
import ../rules/study as studies { Version }

live saved = storage.slot("study", example.begun())

pub var version = Version.after

pub live study = @saved.value
pub live layout = @study.layout(@version)
pub live before = Outcome.of(@study.before, @study.gait)
pub live after = Outcome.of(@study.layout(:after), @study.gait)
pub live outcome = if @version == :before { @before } else { @after }

pub fn show(chosen: Version) { @version = chosen }
