import icons { Icon }
import widgets/dialog
import widgets/shortcuts
import ../state/commands

const every_command = commands.on_the_floor + commands.anywhere

pub view HelpButton() {
  var is_open = false

  <button
    class="ghost icon"
    aria-label="How it works"
    data-tip="How it works"
    on.click={@is_open = true}
  >
    <Icon name={icons.info}/>
  </button>
  if @is_open { <Help on.close={@is_open = false}/> }
}

view Help(on.close) {
  <dialog.Sheet side={:right} aria-label="Help" on.close={on.close()}>
    <div class="stack">
      <header class="row">
        <h2>"How it works"</h2><button class="end" on.click={on.close()}>"Close"</button>
      </header>
      <p>
        "Lay out the cell as it is today in " <b>"Before"</b> ". Try your ideas in " <b>"After"</b>
        ", which starts as a copy. Then print the " <b>"Sheet"</b> "."
      </p>
      <p>
        "Once you've changed After, a correction in Before doesn't carry over by itself. Select the "
        "piece in Before, and press " <b>"Copy to After"</b> ". It keeps its place in After."
      </p>
      <p>
        "The operator visits each station once, in order, and returns to the first. They take the "
        "shortest way that keeps 30 cm from every machine, obstacle and wall."
      </p>
      <p>
        "A machine starts running when the hand work there ends. If it's still running when the "
        "operator comes round again, they wait, and a shorter walk only makes that wait longer."
      </p>
      <p>"To read a name that's too small on the floor, point at the thing, or Tab to it."</p>
      <p>"The takt time is optional. It's the cycle that would just keep up with orders."</p>
      <h3>"Occasional jobs"</h3>
      <p>
        "Select a station to give it a job that's done once in so many cycles, such as dressing a "
        "wheel. If it's marked "
        <b>"Job only"</b>
        ", ordinary cycles pass it by, and its side trip "
        "is drawn dashed."
      </p>
      <p>
        "The chart, the bars and the playback show an ordinary cycle. A job makes one long cycle, and "
        "its loss is the extra time that isn't caught up later. Output and steps are averages, which "
        "spread each loss and each side trip over that job's cycles."
      </p>
      <p>
        "Each job is costed alone, so the average of several is an estimate. A job-only machine's "
        "running isn't timed."
      </p>
      <h3>"Keys"</h3>
      <p>"Tab goes from one thing on the floor to the next, and Enter selects it."</p>
      <shortcuts.Sheet commands={every_command}/>
    </div>
  </dialog.Sheet>
}
