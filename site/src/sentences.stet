// What the page says of a plan's problems, in its verdict and when it refuses the waypoints.
import ./rules/block { letter }
import ./rules/drone { safe_clearance }
import ./rules/ground { spot_spacing }
import ./rules/layout { max_photos }
import ./rules/problems { Danger, Problem }
import ./words

pub fn describe(problem: Problem) -> Text {
  match problem {
    :danger(danger) => describe_danger(danger)
    :no_area => "The area has nothing in it. Drag its corners apart."
    :no_blocks => "There's nothing to fly yet. Draw a block over the area."
    :left_out(id) => "Block {letter(id)} isn't flown, as it needs too many photographs. A plan can have {max_photos.with_commas()}, at least a meter apart."
    :raised_returns(numbers, meters) => "{flights(numbers)} will come home above the return height to clear the ground, at up to {meters} m above the launch point."
    :dipping_returns(numbers) =>
      "{flights(numbers)} won't keep to the return height, and will dip to stay under the ceiling."
    :too_few_photos(spots) => "{words.area(spots)} is in too few photographs."
    :split_squares(spots) =>
      "{words.area(spots)} is in {spot_spacing} m squares that no one photograph holds whole."
    :markers_missed([number]) => "Marker {number} is in too few photographs."
    :markers_missed(numbers) =>
      "Markers {words.listed(numbers.map(it => "{it}"))} are in too few photographs."
    :too_few_batteries(needed, owned) =>
      "The flights need {needed} batteries, and you have {owned}."
  }
}

fn describe_danger(danger: Danger) -> Text {
  match danger {
    :too_low(id, clearance) if clearance <= 0 => "Block {letter(id)} is no higher than the ground in or beside it, and could crash. Fly it higher."
    :too_low(id, clearance) => "Block {letter(id)} clears the ground in or beside it by only {words.meters(clearance)}. Allow {words.meters(safe_clearance)}."
    :too_high(id, meters) => over_ceiling("Block {letter(id)} goes", meters)
    :flights_too_high([number], meters) => over_ceiling("Flight {number} goes", meters)
    :flights_too_high(numbers, meters) => over_ceiling("{flights(numbers)} go", meters)
    :flights_too_long(numbers) => "{numbers.size.with_noun("pass is", "passes are")} too much for a battery. Launch closer, or shorten the block."
  }
}

// It's briefer than the verdict, and names all the blocks that are too low in one sentence.
pub fn why_no_waypoints(dangers: [Danger]) -> Text {
  var low_blocks = List<Text>(), others = ""
  for danger in dangers {
    match danger {
      :too_low(id, _) => low_blocks.push(letter(id))
      :too_high(_, _) | :flights_too_high(_, _) => others += " {describe_danger(danger)}"
      :flights_too_long([number]) => others += " Flight {number} is too long for a battery."
      :flights_too_long(numbers) => others += " {flights(numbers)} are too long for a battery."
    }
  }

  low = match low_blocks {
    [] => ""
    [block] => " Block {block} has too little clearance."
    else => " Blocks {words.listed(low_blocks)} have too little clearance."
  }

  "No waypoints were downloaded.{low}{others}"
}

fn flights(numbers: [Int]) -> Text {
  "{if numbers.size == 1 { "Flight" } else { "Flights" }} {words.number_ranges(numbers)}"
}

fn over_ceiling(subject: Str, meters: Int) -> Text {
  "{subject} over the ceiling, up to {meters} m above the ground."
}
