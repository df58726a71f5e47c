import ./random_samples { random_area }
import ./samples { clock, steep, two_valleys, with_closing, with_end_of_day }

test "an area reads back as it was saved, with its lifts first" (seed: u64, junction: Junction) {
  var area = random_area(seed)
  area.add_junction(junction) catch Refusal(_) {}
  read = decode(encode(area))
  expect read.junctions == area.junctions and read.end_of_day == area.end_of_day
  expect read.links == area.links.sorted_by(link => link.kind is :run(_))
}

test "the example is a valid area" {
  expect example().junctions.count(junction => junction.is_village) == 2
}

// Returns why a file is refused once this change has been made to it.
fn refusal_after(from: Str, to: Str) -> Text {
  damaged = encode(two_valleys()).replace(from, to)
  _ = decode(damaged) catch e { return e.reason }
  "accepted"
}

test "a file that breaks a rule is refused, with the reason" {
  expect refusal_after("2000", "2600") == "Far side wouldn't go downhill, as a run must."
  expect refusal_after(`"to": "Ledge"`, `"to": "Edge"`) == "There's no junction called Edge."
  expect refusal_after("Ledge", "Peak") == "There's already a junction called Peak."
  expect refusal_after("16:30", "25:00") == "West chair needs a closing time such as 16:30."
  expect refusal_after(`"minutes": 20`, `"minutes": 0`).contains("runs[0].minutes")
  expect refusal_after("Steep", `\u001b[2J`).contains("must be one line")
}

test "a run may have a closing time, which has to be a time of day" {
  file = encode(with_closing(two_valleys(), steep, clock(16, 20)))
  expect file.count(`"closes": "16:20"`) == 1 and file.count(`"closes"`) == 3
  expect refusal_after(
    `"minutes": 20`,
    `"minutes": 20, "closes": ` + each(`"25:00"`, `"none"`, `""`),
  ) == "Homeward needs a closing time such as 16:30."
}

test "an area may have a dusk, which has to be a time of day" {
  expect encode(with_end_of_day(two_valleys(), dusk: clock(17, 0))).contains(`"dusk": "17:00"`)
  expect refusal_after(`"runs"`, `"dusk": ` + each(`"late"`, `"24:00"`) + `, "runs"`)
    == "Dusk has to be a time such as 17:00."
  expect refusal_after(`"runs"`, `"dusk": 17, "runs"`).contains("dusk")
}

test "an area may have a margin, of 0 to 120 minutes" {
  expect encode(with_end_of_day(two_valleys(), margin: 120)).contains(`"margin_minutes": 120`)
  expect refusal_after(`"runs"`, `"margin_minutes": ` + each("121", "-1") + `, "runs"`)
    == `"margin_minutes": must be 0 to 120`
  expect refusal_after(`"runs"`, `"margin_minutes": ` + each("2.5", `"10"`, "null") + `, "runs"`)
    .contains("margin_minutes")
}

test "a file without the end of the day's settings is read, and written again, without them" {
  expect example().end_of_day == EndOfDay { dusk: none, margin: 0 }
  file = encode(example())
  expect not file.contains(each("dusk", "margin")) and file.count("closes") == 6
  expect file.count(`"closed": false`) == 12
}

test "a misspelled field is refused, since it might have closed a run" {
  expect refusal_after(`"minutes": 20`, `"minutes": 20, "closd": true`)
    .contains(`"runs[0].*": isn't known`)
}
