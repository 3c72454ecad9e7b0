// The page's name, and the buttons that act on the whole plan.
import icons { Icon }
import uploads
import widgets/menus
import ./help { Help }
import ./rules/examples
import ./state/editor
import ./state/files

pub view TopBar() {
  var shows_help = false

  <header class="top-bar">
    <h1>
      <Icon name={icons.drone}/>
      <span><span class="wide-only">"Aerial Photo "</span>"Overlap Planner"</span>
    </h1>
    <button
      class="ghost icon"
      aria-label="Undo"
      data-tip="Undo"
      disabled={not editor.can_undo}
      on.click={editor.step_back()}
    >
      <Icon name={icons.undo_2}/>
    </button>
    <button
      class="ghost icon"
      aria-label="Redo"
      data-tip="Redo"
      disabled={not editor.can_redo}
      on.click={editor.step_forward()}
    >
      <Icon name={icons.redo_2}/>
    </button>
    <uploads.FileButton
      class="ghost"
      accept=".json"
      multiple={false}
      on.files={for file in value { files.open(file) }}
    >
      "Open"
    </uploads.FileButton>
    <PlanMenu/>
    <button class="ghost" on.click={@shows_help = true}>"Help"</button>
  </header>
  if @shows_help { <Help on.close={@shows_help = false}/> }
}

view PlanMenu() {
  <menus.Menu class="ghost" aria-label="Plan">
    view label() { "Plan" <Icon name={icons.chevron_down}/> }
    <menus.MenuItem on.click={files.download_plan()}>"Save as a file"</menus.MenuItem>
    <menus.MenuItem
      disabled={editor.survey.flights.is_empty()}
      on.click={files.download_waypoints()}
    >
      "Download the waypoints"
    </menus.MenuItem>
    <hr/>
    <menus.MenuItem on.click={files.start_from(examples.blank(), "a blank plan")}>
      "Start from flat ground"
    </menus.MenuItem>
    <menus.MenuItem on.click={files.start_from(examples.valley(), "the example")}>
      "Start from the example valley"
    </menus.MenuItem>
  </menus.Menu>
}
