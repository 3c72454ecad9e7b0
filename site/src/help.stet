// What the page is for, and how to work it.
import widgets/dialog
import widgets/shortcuts
import ./commands

pub view Help(on.close) {
  <dialog.Dialog aria-label="How it works" class="help" on.close={on.close()}>
    <header class="row">
      <h2>"How it works"</h2>
      <button class="end" on.click={on.close()}>"Close"</button>
    </header>
    <p>
      "To stitch photographs into a map, every spot has to appear in several of them. If a drone flies level, "
      "then over a hill it's closer to the ground, and each photograph takes in less. Where too little overlap "
      "is left, the map here turns red. So does a spot if no one photograph holds the whole 10 m square to its "
      "southeast, since there could be a hole between the spots."
    </p>
    <p>
      "A block can follow the ground instead. Each of its photographs is then taken at the block's height above the ground "
      "straight below, and the drone flies straight from one to the next."
    </p>
    <ol>
      <li><b>"Enter your camera and batteries"</b>" under Equipment."</li>
      <li>
        <b>"Sketch the hills"</b>" with the Ground tool, and drag the dashed line round your area."
      </li>
      <li><b>"Draw blocks"</b>" over it, lay your markers, and put the H where you'll launch."</li>
      <li>
        <b>"Close the gaps."</b>
        " Have a block follow the ground, raise its overlap, fly it higher, or give a hill a block of its own."
      </li>
      <li>
        <b>"Check the flights,"</b>
        " set any ceiling or return height there, and download their waypoints from the Plan menu."
      </li>
    </ol>
    <p>
      "A ceiling is measured from the ground straight below the drone. Trips to, from and between the passes "
      "dip to stay under it, but a block is never lowered for you. No waypoints download while a block or a flight is over it."
    </p>
    <p>
      "A return height is measured from the launch point. After its last photograph, each flight goes straight up or "
      "down to it, flies home level and comes straight down. A flight still climbs to keep 30 m above the ground, and "
      "dips to stay under the ceiling. The page then names that flight, and the plan isn't ready."
    </p>
    <p class="muted">
      "The plan is only as good as your sketch, and it knows nothing of wind, wires or any airspace rule but your ceiling."
    </p>
    <h3>"Keys"</h3>
    <p>
      "With the Move tool, Tab goes through what's on the map, and the arrows move it by 10 m, or by 1 m with Shift. "
      "Enter on a corner of the area adds another after it."
    </p>
    <p>
      "With the Ground tool, Tab to the map. The arrows move the brush, the side view follows it, and Enter or Space paints."
    </p>
    <shortcuts.Sheet commands={commands.listed}/>
  </dialog.Dialog>
}
