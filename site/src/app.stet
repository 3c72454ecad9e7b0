// A planner for drone surveys, which shows where rising land shrinks the photographs' overlap.
import widgets/toasts
import widgets/tooltips
import ./commands
import ./map/side_view { SideView }
import ./map/site_map { SiteMap }
import ./map/toolbar { Toolbar }
import ./panels/refusals { Refusals }
import ./panels/side_panel { SidePanel }
import ./state/editor
import ./top_bar { TopBar }

view Page() {
  <div class="app" on.keydown={commands.hear(event)}>
    <TopBar/>
    <main class="stage">
      if editor.is_saved_plan_unreadable {
        <p class="alert warning" role="alert">
          "The saved plan couldn't be read, so this is the example."
        </p>
      }
      <Toolbar/>
      <SiteMap/>
      <SideView/>
    </main>
    <SidePanel/>
    <Refusals/>
    <toasts.ToastList/>
    <tooltips.Tooltips/>
  </div>
}
