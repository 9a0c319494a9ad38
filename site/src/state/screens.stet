// The page's three screens, and which of them is showing.
import ../rules/study { Study, Version }

pub table Screen | label: Str | version: Version {
  before         | "Before"   | :before
  after          | "After"    | :after
  sheet          | "Sheet"    | :after
}

// Until there's a proposal, today's cell may still be being entered.
pub fn first_screen(of: Study) -> Screen {
  if of.after is none { :before } else { :after }
}

// After a crash, the latest study only comes back a moment after the page has opened. So the choice
// of a first screen stays open for that moment, unless the person does something sooner.
pub helper screen_choice(first: Screen) {
  pub var screen = first
  var is_settled = false

  task wait_for_late_saves {
    await sleep(2s)
    settle()
  }

  pub fn settle() { @is_settled = true }

  pub fn show(chosen: Screen) {
    settle()
    @screen = chosen
  }

  pub fn reconsider(arrived: Study) {
    if not @is_settled { @screen = first_screen(arrived) }
  }
}
