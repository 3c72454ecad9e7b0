// Playing the chosen flight back, much faster than it's flown.
import ../rules/flights { Flight }
import ../rules/timeline { Timeline }
import ./editor
import ./workspace

const speed_up = 45.0

pub var seconds = 0.0
pub var is_playing = false

pub live flight: Flight? = if workspace.tab == :flights and workspace.flight is some(index) {
  editor.survey.flights[index]
} else {
  none
}

pub live timeline = if @flight is some(shown) {
  some(Timeline.of(shown, editor.plan.conditions()))
} else {
  none
}

pub live whole_seconds = @seconds.to_int_clamped()
live duration = F64(@flight?.seconds() else 0)

pub fn toggle() {
  if @seconds >= @duration { @seconds = 0.0 }
  @is_playing = not @is_playing
}

pub fn skip_to(second: Int) { (@seconds, @is_playing) = (F64(second), false) }

task rewind_for_another_flight {
  restart on @flight

  skip_to(0)
}

task play {
  run while @is_playing

  var last_frame = await Window.next_frame()
  while @seconds < @duration {
    now = await Window.next_frame()

    // A hidden tab gets no frames, and shouldn't leap ahead when it's shown again.
    @seconds = min(@seconds + min(now - last_frame, 250.0) / 1000.0 * speed_up, @duration)
    last_frame = now
  }

  @is_playing = false
}
