// The flights, with what each one asks of its battery.
import fields
import icons { Icon }
import extra/data_table
import ../rules/flights { Flight }
import ../state/editor
import ../state/playback
import ../state/workspace
import ../words
import ./field { Field }
import ./point_fields { PointFields }

// `battery` is the percent that's used, and `height` is the greatest above the ground, in meters.
data Row {
  index: Int,
  name: Text,
  passes: Text,
  seconds: Int,
  battery: Int,
  fits: Bool,
  height: Int,
}

Row is fields.Fields

pub view Flights() {
  // They come first, so that they don't move when they change the number of flights.
  <div class="fields">
    <Field
      setting={:ceiling}
      placeholder="None"
      value={editor.plan.ceiling}
      on.change={editor.change(plan => plan.ceiling = value)}
    />
    <p class="note">
      "It's the most that the drone may be above the ground. Leave it empty for none."
    </p>
    <Field
      setting={:return_height}
      placeholder="None"
      value={editor.plan.return_height}
      on.change={editor.change(plan => plan.return_height = value)}
    />
    <p class="note">
      "Flights come home this far above the launch point. Leave it empty for none."
    </p>
  </div>
  <FlightTable/>
  if workspace.flight is some(index) {
    <FlightDetails index={index} flight={editor.survey.flights[index]}/>
  } else if not editor.survey.flights.is_empty() {
    <p class="note">
      "Under each flight is its greatest height above the ground. Choose one to see where its time goes, and to watch it."
    </p>
  }
  <h2>"Launch point"</h2>
  <PointFields part={:launch} point={editor.plan.launch}/>
  <p class="note" id="launch-note">
    "Here the ground is at {words.meters(editor.plan.launch_position().altitude)}. "
    "Every flight starts and ends at this H on the map, and level blocks' heights are measured from it."
  </p>
}

fn row_for(index: Int) -> Row {
  (flight, drone) = (editor.survey.flights[index], editor.plan.drone)
  Row {
    index,
    name: "Flight {index + 1}",
    passes: words.pass_range(flight.passes),
    seconds: flight.seconds(),
    battery: drone.battery_used(flight.seconds()),
    fits: flight.fits(drone),
    height: editor.survey.flight_heights[index],
  }
}

view FlightTable() {
  live rows = List.filled_by(editor.survey.flights.size, index => row_for(index))
  live columns = [
    data_table.column("name", "Flight", sortable: false, width: 100),
    data_table.column("passes", "Passes", sortable: false, width: 98, cell_class: "wraps"),
    data_table.column("seconds", "Time", width: 76, numeric: true),
    data_table.column("battery", "Battery", width: 84, numeric: true),
  ]
  live table = data_table.table(@rows, row => "{row.index}", @columns, is_paged: false)

  <data_table.Table
    table={@table}
    label="Flights"
    empty="Draw a block to get some flights."
    cards={false}
  >
    view cell(row, field) {
      match field {
        "name" => {
          <button
            class="link flight-name flight-{row.index % 6}"
            aria-pressed={workspace.flight == row.index}
            on.click={workspace.toggle_flight(row.index)}
          >
            {row.name}
          </button>
          <div class="greatest-height" class.danger={editor.plan.forbids(row.height)}>
            "Up to {row.height} m"
          </div>
        }
        "passes" => "{row.passes}"
        "seconds" => "{words.minutes(row.seconds)}"
        else => <span class="badge" class.danger={not row.fits}>"{row.battery}%"</span>
      }
    }
  </data_table.Table>
}

view FlightDetails(index: Int, flight: Flight) {
  <h2>"Flight {index + 1} takes {words.photographs(flight.photo_count())}"</h2>
  <dl class="figures">
    <div><dt>"Getting there"</dt><dd>{words.minutes(flight.outward)}</dd></div>
    <div><dt>"Surveying"</dt><dd>{words.minutes(flight.surveying)}</dd></div>
    <div><dt>"Coming home"</dt><dd>{words.minutes(flight.homeward)}</dd></div>
  </dl>
  <p class="note">
    "It gets up to {editor.survey.flight_heights[index]} m above the ground, trips included."
  </p>
  <Player duration={flight.seconds()}/>
}

view Player(duration: Int) {
  elapsed = playback.whole_seconds
  left = max(100 - editor.plan.drone.battery_used(elapsed), 0)

  <div class="player">
    <button
      class="icon"
      aria-label={if playback.is_playing { "Pause" } else { "Play the flight" }}
      on.click={playback.toggle()}
    >
      if playback.is_playing { <Icon name={icons.pause}/> } else { <Icon name={icons.play}/> }
    </button>
    <input
      type="range"
      aria-label="Time into the flight"
      min="0"
      max={duration}
      value={elapsed}
      on.input={playback.skip_to(value)}
    />
    <span id="clock">"{words.minutes(elapsed)}, {left}% left"</span>
  </div>
}
