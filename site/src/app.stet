// A planner for drone surveys, which shows where rising land shrinks the photographs' overlap.
import widgets/tooltips
import ./map/site_map { SiteMap }
import ./panels/equipment { Equipment }
import ./panels/summary { Summary }
import ./state/editor
import ./top_bar { TopBar }

view Page() {
  <div class="app">
    <TopBar/>
    <main class="stage">
      if editor.is_saved_plan_unreadable {
        <p class="alert warning" role="alert">
          "The saved plan couldn't be read, so this is the example."
        </p>
      }
      <SiteMap/>
    </main>
    <aside class="side-panel">
      <Summary/>
      <div class="panel"><Equipment/></div>
    </aside>
    <tooltips.Tooltips/>
  </div>
}
