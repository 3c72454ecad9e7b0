// What the person is working on: the tool in hand, the open tab and the thing that's selected.
import widgets/toasts
import ../rules/edits { Part }
import ../rules/geometry { Point }
import ../rules/plan { Marker, max_markers }
import ../rules/rectangle { Rectangle }
import ./editor

pub table Tool | label: Str | keys: Str | hint: Str {
  move         | "Move"     | "v"       | "Drag anything to move it. Click a block to resize it or change how it's flown."
  pan          | "Pan"      | "h"       | "Scroll or pinch to zoom in, and then drag to look around."
  block        | "Block"    | "b"       | "Drag from corner to corner to draw a flight block."
  marker       | "Marker"   | "m"       | "Click to lay a marker on the ground."
  ground       | "Ground"   | "g"       | "Drag or hold to sketch the ground's heights."
}

pub table Tab | label: Str {
  blocks      | "Blocks"
  ground      | "Ground"
  markers     | "Markers"
  equipment   | "Equipment"
  flights     | "Flights"
}

// What the map shows of the photographs. The gaps are drawn in all three.
pub table Layer | label: Str {
  gaps          | "Gaps"
  counts        | "Counts"
  footprints    | "Footprints"
}

pub var layer = Layer.gaps
pub var tool = Tool.move
pub var tab = Tab.blocks
var chosen: Part? = none
var chosen_flight: Int? = none

// Undo, or another tab, may have taken away what was chosen.
pub live selected: Part? = if @chosen is some(part) and edits.has(editor.plan, part) {
  part
} else {
  none
}

pub live flight: Int? = if @chosen_flight is some(index) and index < editor.survey.flights.size {
  index
} else {
  none
}

pub fn toggle_flight(index: Int) {
  @chosen_flight = if @flight == index { none } else { index }
}

pub fn pick_up(tool: Tool) {
  editor.drop_draft()
  @tool = tool
  if tool == :ground { @tab = :ground }
}

pub fn show(layer: Layer) { @layer = layer }

pub fn open(tab: Tab) { @tab = tab }

// The panel turns to the settings of what's selected.
pub fn select(part: Part?) {
  @chosen = part
  match part {
    some(:block(_)) => @tab = :blocks
    some(:marker(_)) => @tab = :markers
    some(:corner(_)) => @tab = :ground
    some(:launch) => @tab = :flights
    none => {}
  }
}

pub fn add_block_round_area() {
  id = edits.free_block_id(editor.plan) else return
  editor.change(plan => edits.add_block(edit plan, id, Rectangle.around(plan.boundary.corners, 40)))
  select(:block(id))
}

pub fn add_marker(point: Point) {
  number = edits.free_marker_number(editor.plan)
    else return toasts.show("A plan can have up to {max_markers} markers.", kind: :warning)

  editor.change(plan => plan.markers.push(Marker { number, point }))
  select(:marker(number))
}

pub fn remove_selected() {
  part = @selected else return
  editor.change(plan => edits.remove(edit plan, part))
  @chosen = none
}
