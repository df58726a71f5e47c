// What it means for a file to describe an area. The writer's result does, and the reader rebuilds
// any area that its input describes.
part of area_file

spec fn lifts_of(area: Area) -> [Link] { area.links.filter(link => link.kind is :lift(_)) }
spec fn runs_of(area: Area) -> [Link] { area.links.filter(link => link.kind is :run(_)) }

// The only difference is that the lifts now come before the runs.
pub spec fn is_same_area(read: Area, original: Area) -> Bool {
  read.junctions == original.junctions
    and read.end_of_day == original.end_of_day
    and read.links == lifts_of(original) + runs_of(original)
}

spec fn holds(file: [u8], saved: SavedArea) -> Bool {
  is_utf8(json.unmarked(file)) and json.means_as_saved(json.unmarked(file), saved)
}

spec fn describes(saved: SavedArea, area: Area) -> Bool {
  is_same_time(saved.dusk, area.end_of_day.dusk)
    and saved.margin_minutes == area.end_of_day.margin
    and saved.junctions.size == area.junctions.size
    and saved.lifts.size == lifts_of(area).size
    and saved.runs.size == runs_of(area).size
    and (every at, junction in saved.junctions { is_same_junction(junction, area.junctions[at]) })
    and (every at, lift in saved.lifts { is_same_lift(area, lift, lifts_of(area)[at]) })
    and (every at, run in saved.runs { is_same_run(area, run, runs_of(area)[at]) })
}

spec fn is_same_junction(saved: SavedJunction, junction: Junction) -> Bool {
  saved.name == junction.name
    and saved.x == junction.spot.x
    and saved.y == junction.spot.y
    and saved.altitude == junction.altitude
    and saved.village == junction.is_village
}

spec fn is_same_lift(area: Area, saved: SavedLift, link: Link) -> Bool {
  link.kind is :lift(lift)
    and joins(area, link, saved.from, saved.to)
    and saved.name == link.name
    and saved.ride_minutes == link.minutes
    and saved.queue_minutes == lift.queue
    and clock_text.parse(saved.closes) == lift.closes
}

spec fn is_same_run(area: Area, saved: SavedRun, link: Link) -> Bool {
  link.kind is :run(run)
    and joins(area, link, saved.from, saved.to)
    and saved.name == link.name
    and saved.minutes == link.minutes
    and saved.difficulty == run.difficulty
    and saved.closed != run.is_open
    and is_same_time(saved.closes, run.closes)
}

spec fn is_same_time(saved: Text?, time: ClockTime?) -> Bool {
  if saved is some(text) {
    time is not none and clock_text.parse(text) == time
  } else {
    time is none
  }
}

spec fn joins(area: Area, link: Link, from: Name, to: Name) -> Bool {
  is_well_laid(area.junctions, link)
    and area.junctions[link.from].name == from
    and area.junctions[link.to].name == to
}
