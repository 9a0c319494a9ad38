// All that a circle saves: the cell as it is today, their proposal, and what the two share.
import json { Json }
import ./layout { Layout }
import ./piece { max_time }
import ./plan { Gait }
import ./within { Within }

pub type ShiftMinutes = Within<1, 1440>
pub type Takt = Within<1, max_time>

pub table Version | label: Str {
  before          | "Before"
  after           | "After"
}

// `after` is none until it's changed, so a new cell only has to be entered once, as `before`.
// `takt` is the cycle that demand calls for, in tenths of a second.
pub data Study {
  title: Text,
  before: Layout,
  after: Layout? = none,
  gait: Gait = Gait {},
  shift_minutes: ShiftMinutes = 460,
  takt: Takt? = none,
}

pub Study is Json

pub fn Study.empty() -> Study { Study { title: "New cell", before: Layout(1000, 640) } }

pub fn Study.layout(self, version: Version) -> Layout {
  claim result == match version {
    :before => @before
    :after => @after else @before
  }

  if version == :after and @after is some(after) { after } else { @before }
}

pub fn Study.set_layout(edit self, version: Version, new: Layout) {
  claim @layout(version) == new

  // Trying an idea never alters the record of how things were.
  claim if version == :after { @before == old @before }

  // Nor does correcting that record alter a proposal, and neither touches what the two share.
  claim if version == :before { @after == old @after }
  claim identical(self, Study { ..old self, before: @before, after: @after })

  match version {
    :before => @before = new
    :after => if new != @layout(:after) { @after = new }
  }
}
