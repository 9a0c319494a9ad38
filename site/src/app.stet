import icons { Icon }
import widgets/tabs
import ./rules/study { Version }
import ./state/workspace
import ./views/floor { Floor }
import ./views/results { Results }

view Page() {
  <div class="app">
    <header class="top-bar">
      <h1><Icon name={icons.footprints}/>"Work Cell Walking Loop"</h1>
      <tabs.Tabs
        id="screens"
        aria-label="Screens"
        items={Version.all}
        selected={workspace.version}
        on.select={workspace.show(value)}
      >
        view label(version) { {version.label} }
      </tabs.Tabs>
    </header>
    <main><tabs.Panel id="screens"><Editor/></tabs.Panel></main>
  </div>
}

view Editor() {
  <div class="editor">
    <section class="panel drawing" aria-label="Layout"><Floor/></section>
    <Results/>
  </div>
}
