// How measurements are written on the page.
import ./rules/block { Pass }
import ./rules/geometry { decimeters_per_meter }
import ./rules/survey { square_meters }

// A height is rounded down, so that a clearance is never overstated.
pub fn meters(decimeters: Int) -> Text { "{decimeters.floor_div(decimeters_per_meter)} m" }

pub fn minutes(seconds: Int) -> Text { "{seconds / 60}:{(seconds % 60).zero_pad(2)}" }

pub fn percent(per_mille: Int) -> Text {
  if per_mille % 10 == 0 { "{per_mille / 10}%" } else { "{per_mille / 10}.{per_mille % 10}%" }
}

pub fn area(spots: Int) -> Text {
  size = square_meters(spots)
  if size < 10_000 { "{size.with_commas()} m²" } else { "{(F64(size) / 10_000.0).to_fixed(1)} ha" }
}

pub fn overlap(percent: Int) -> Text {
  if percent > 0 { "{percent}%" } else { "None" }
}

pub fn photographs(count: Int) -> Text { count.with_noun("photograph") }

pub fn listed(items: [Text]) -> Text {
  if items.size < 2 { return items.join("") }
  "{items[..items.size - 1].join(", ")} and {items[items.size - 1]}"
}

// A flight's passes are in order, so the first and the last in each block name them all.
pub fn pass_range(passes: [Pass]) -> Text {
  var ranges = List<Text>(), first = 0
  for index, pass in passes {
    if passes.get(index + 1)?.block == pass.block { continue }
    ranges.push(if first == index { pass.name() } else { "{passes[first].name()}–{pass.number}" })
    first = index + 1
  }

  ranges.join(", ")
}

// Numbers that follow one another are named by the first and the last, since there can be hundreds.
pub fn number_ranges(numbers: [Int]) -> Text {
  var ranges = List<Text>(), first = 0
  for index, number in numbers {
    if numbers.get(index + 1) == number + 1 { continue }
    ranges.push(if first == index { "{number}" } else { "{numbers[first]}–{number}" })
    first = index + 1
  }

  listed(ranges)
}

expect meters(299) == "29 m" and meters(-1) == "-1 m"
expect minutes(605) == "10:05"
expect percent(1000) == "100%" and percent(999) == "99.9%"
expect area(99) == "9,900 m²" and area(1234) == "12.3 ha"
expect listed(["2", "5", "7"]) == "2, 5 and 7" and listed(["2"]) == "2"
expect number_ranges([1, 3, 4, 5, 9, 10]) == "1, 3–5 and 9–10"
