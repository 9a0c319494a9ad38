import icons { Icon }
import widgets/dialog
import widgets/shortcuts
import widgets/tabs
import widgets/toasts
import widgets/tooltips
import ./rules/plan { stations_of }
import ./state/commands
import ./state/history
import ./state/outcomes
import ./state/player
import ./state/screens
import ./state/selection
import ./state/workspace
import ./views/advice { Advice }
import ./views/combination { CombinationChart, CombinationKey, MissingChart }
import ./views/entry { Refusals }
import ./views/file_menu { FileButtons, UnreadableStudy }
import ./views/floor { Floor }
import ./views/help { HelpButton }
import ./views/inspector { Inspector }
import ./views/job_fields { JobFields }
import ./views/results { Results }
import ./views/settings { Settings }
import ./views/sheet { Sheet }
import ./views/stations { Stations }
import ./views/toolbar { Toolbar }

view Page() {
  var listener = shortcuts.Listener()

  <div
    class="app"
    on.keydown={if @listener.press(event, commands.anywhere) is some(id) { commands.run(id) }}
  >
    <TopBar/>
    <main>
      if workspace.is_unreadable { <UnreadableStudy/> }
      <tabs.Panel id="screens">
        if workspace.screen == :sheet { <Sheet/> } else { <Editor/> }
      </tabs.Panel>
    </main>
    <dialog.ConfirmDialog/>
    <Refusals/>
    <toasts.ToastList/>
    <tooltips.Tooltips popup_class="tip"/>
  </div>
}

view TopBar() {
  <header class="top-bar">
    <h1><Icon name={icons.footprints}/>"Work Cell Walking Loop"</h1>
    <tabs.Tabs
      id="screens"
      aria-label="Screens"
      items={screens.Screen.all}
      selected={workspace.screen}
      on.select={workspace.show(value)}
    >
      view label(screen) { {screen.label} }
    </tabs.Tabs>
    <div class="row tools">
      <FileButtons/>
      <button
        class="ghost icon"
        aria-label="Undo"
        data-tip="Undo"
        disabled={not history.can_undo}
        on.click={workspace.undo()}
      >
        <Icon name={icons.undo_2}/>
      </button>
      <button
        class="ghost icon"
        aria-label="Redo"
        data-tip="Redo"
        disabled={not history.can_redo}
        on.click={workspace.redo()}
      >
        <Icon name={icons.redo_2}/>
      </button>
      <HelpButton/>
    </div>
  </header>
}

view Editor() {
  <div class="editor">
    <section class="panel drawing" aria-label="Layout">
      <Toolbar/>
      <Floor/>
      <Advice/>
    </section>
    <Results/>
    <div class="inputs" tabindex="-1">
      <Stations/>
      if selection.piece is some(selected) {
        <Inspector key={selected.id} shown={selected}/>
        <JobFields key={selected.id} shown={selected}/>
      }
      <Settings/>
    </div>
    <Chart/>
  </div>
}

view Chart() {
  <section class="panel chart">
    <header class="row"><h2>"One cycle, station by station"</h2><CombinationKey/></header>
    if outcomes.current is :planned(found) {
      <CombinationChart
        lap={found.ordinary}
        span={outcomes.time_span}
        takt={workspace.study.takt}
        now={player.time}
      />
    } else {
      <MissingChart rows={stations_of(workspace.layout).count(it => not it.is_job_only())}/>
    }
  </section>
}
