// A planner for drone surveys, which shows where rising land shrinks the photographs' overlap.
import icons { Icon }
import ./map/site_map { SiteMap }
import ./panels/summary { Summary }
import ./state/editor

view Page() {
  <div class="app">
    <header class="top-bar">
      <h1><Icon name={icons.drone}/>"Aerial Photo Overlap Planner"</h1>
    </header>
    <main class="stage">
      if editor.is_saved_plan_unreadable {
        <p class="alert warning" role="alert">
          "The saved plan couldn't be read, so this is the example."
        </p>
      }
      <SiteMap/>
    </main>
    <aside class="side-panel">
      <Summary/>
    </aside>
  </div>
}
