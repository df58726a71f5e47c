// A ski area: its junctions, the lifts and runs between them, and the edits that a planner can
// make. An edit that's refused leaves the area as it was.

// Minutes since midnight.
pub type ClockTime = Int where 0 <= it < minutes_in_day
pub const minutes_in_day = 1440

pub type TravelMinutes = Int where 1 <= it < minutes_in_day
pub type QueueMinutes = Int where 0 <= it < minutes_in_day
pub type MarginMinutes = Int where 0 <= it <= 120

// Meters above sea level. The range holds all of the Earth's land.
pub type Altitude = Int where -500 <= it <= 9000

pub type Coordinate = Int where -max_coordinate <= it <= max_coordinate
pub const max_coordinate = 999

pub type Name = Text where is_name(it), "must be one line, and not blank"

fn is_name(text: Str) -> Bool {
  not text.is_blank() and not text.chars.any(char => char.is_unsafe_to_print())
}

// The difficulty of a run, and the hardest run that a skier may take. The easiest comes first.
pub type Level = green | blue | red | black

// A square of the map, which has room for one junction and its label.
pub data Spot { x: Coordinate, y: Coordinate }

pub data Junction { name: Name, spot: Spot, altitude: Altitude, is_village: Bool = false }

pub fn is_downhill(from: Junction, to: Junction) -> Bool { to.altitude < from.altitude }

pub data Lift { closes: ClockTime, queue: QueueMinutes }

// `closes` is when patrol ropes off its top. A run that isn't open is closed all day.
pub data Run { difficulty: Level, is_open: Bool = true, closes: ClockTime? = none }

pub type Kind = lift(Lift) | run(Run)

// Returns whether a skier of this level may take the run today.
pub fn Run.suits(self, level: Level) -> Bool { @is_open and Int(@difficulty) <= Int(level) }

// A lift or a run, which goes one way. `from` and `to` are positions in the area's junctions.
pub data Link { name: Name, from: Size, to: Size, minutes: TravelMinutes, kind: Kind }

// What every time in the area allows for. Each run has to be finished by `dusk`, and a skier may
// lose `margin` minutes in total on the way home.
pub data EndOfDay { dusk: ClockTime? = none, margin: MarginMinutes = 0 }

pub type Area {
  pub readonly junctions: List<Junction> = [],
  pub readonly links: List<Link> = [],
  pub readonly end_of_day: EndOfDay = EndOfDay {},
}
  // Every link joins two different junctions of this area, and every run goes downhill.
  claim every link in @links { is_well_laid(@junctions, link) }
  // A file names the ends of its links, and wouldn't be read back if this were broken.
  claim are_distinct(@junctions)
  // No other edit disturbs the end of the day.
  claim every pub method except [set_end_of_day] { @end_of_day == old @end_of_day }

pub spec fn are_distinct(junctions: [Junction]) -> Bool {
  every id, junction in junctions {
    every other_id, other in junctions { id == other_id or not clashes(junction, other) }
  }
}

pub spec fn clashes(a: Junction, b: Junction) -> Bool { a.name == b.name or a.spot == b.spot }

pub spec fn is_well_laid(junctions: [Junction], link: Link) -> Bool {
  link.from < junctions.size
    and link.to < junctions.size
    and link.from != link.to
    and (link.kind is :lift(_) or junctions[link.to].altitude < junctions[link.from].altitude)
}

pub type Refusal = name_taken(Name) | spot_taken(Name) | same_ends(Name) | not_downhill(Name)

pub fn Refusal.message(self) -> Text {
  match self {
    :name_taken(name) => "There's already a junction called {name}."
    :spot_taken(name) => "{name} is already on that spot."
    :same_ends(name) => "{name} has to end at another junction."
    :not_downhill(name) => "{name} wouldn't go downhill, as a run must."
  }
}

pub fn Area.new() -> Area { Area {} }

pub fn Area.junction_at(self, spot: Spot) -> Size? {
  @junctions.find_where(junction => junction.spot == spot)
}

pub fn Area.junction_named(self, name: Str) -> Size? {
  @junctions.find_where(junction => junction.name == name)
}

pub fn Area.villages(self) -> List<Size> {
  claim every id in result { id < @junctions.size and @junctions[id].is_village }
  claim every id, junction in @junctions { not junction.is_village or result.has(id) }

  var villages = List<Size>()
  for id, junction in @junctions {
    if junction.is_village { villages.push(id) }
  }

  villages
}

pub fn Area.add_junction(edit self, take junction: Junction) {
  claim fails == (old @junctions).any(other => clashes(other, junction))
  claim @junctions == if fails { old @junctions } else { old @junctions + [junction] }
  claim @links == old @links

  @check_is_distinct(junction, ignored: none)
  @junctions.push(junction)
}

pub fn Area.change_junction(edit self, id: Size, take junction: Junction) {
  require id < @junctions.size

  spec wanted = (old @junctions)[..id] + [old junction] + (old @junctions)[id + 1..]
  claim succeeds
    == (are_distinct(wanted) and every link in old @links { is_well_laid(wanted, link) })
  claim if fails { self == old self } else { @junctions[id] == junction and @links == old @links }
  claim @junctions.size == (old @junctions).size
  claim every other in 0..@junctions.size {
    other == id or @junctions[other] == (old @junctions)[other]
  }

  @check_is_distinct(junction, ignored: id)
  var changed = copy @junctions
  changed[id] = junction
  for link in @links { check_link(changed, link) }
  @junctions = changed
}

// Removes its lifts and runs too. The junctions after it move up by one position.
pub fn Area.remove_junction(edit self, id: Size) {
  require id < @junctions.size

  claim @junctions == (old @junctions)[..id] + (old @junctions)[id + 1..]

  // The other links stay as they were, between the same two junctions.
  spec kept = (old @links).filter(link => link.from != id and link.to != id)
  claim @links.size == kept.size and every at, link in @links {
    @junctions[link.from] == (old @junctions)[kept[at].from]
      and @junctions[link.to] == (old @junctions)[kept[at].to]
      and link == Link { ..kept[at], from: link.from, to: link.to }
  }

  @links = @links.filter(link => link.from != id and link.to != id).map(link => Link {
    ..link,
    from: after_removal(link.from, id),
    to: after_removal(link.to, id),
  })

  @junctions.remove(id)
}

fn after_removal(id: Size, removed: Size) -> Size {
  if id > removed { id - 1 } else { id }
}

pub fn Area.add_link(edit self, take link: Link) {
  claim succeeds == is_well_laid(@junctions, link)
  claim @links == if fails { old @links } else { old @links + [link] }
  claim @junctions == old @junctions

  check_link(@junctions, link)
  @links.push(link)
}

pub fn Area.change_link(edit self, id: Size, take link: Link) {
  require id < @links.size

  claim succeeds == is_well_laid(@junctions, link)
  claim @links
    == if fails { old @links } else { (old @links)[..id] + [link] + (old @links)[id + 1..] }
  claim @junctions == old @junctions

  check_link(@junctions, link)
  @links[id] = link
}

pub fn Area.remove_link(edit self, id: Size) {
  require id < @links.size

  claim @links == (old @links)[..id] + (old @links)[id + 1..] and @junctions == old @junctions

  @links.remove(id)
}

pub fn Area.set_end_of_day(edit self, end_of_day: EndOfDay) {
  claim @end_of_day == end_of_day and @junctions == old @junctions and @links == old @links

  @end_of_day = end_of_day
}

// Returns this area with one of its runs opened or closed.
pub fn Area.with_run(self, id: Size, is_open: Bool) -> Area {
  require id < @links.size and @links[id].kind is :run(_)

  claim result.junctions == @junctions and result.links.size == @links.size
  claim result.end_of_day == @end_of_day
  claim every other in 0..@links.size { other == id or result.links[other] == @links[other] }
  claim @links[id].kind is :run(run)
    and result.links[id] == Link { ..@links[id], kind: :run(Run { ..run, is_open }) }

  var links = copy @links
  if edit links[id].kind is :run(run) { run.is_open = is_open }
  Area { ..copy self, links }
}

pub fn Area.with_every_run_open(self) -> Area {
  claim result.junctions == @junctions and result.links.size == @links.size
  claim result.end_of_day == @end_of_day
  claim every id, link in @links {
    match link.kind {
      :lift(_) => result.links[id] == link
      :run(run) => result.links[id] == Link {
        ..link,
        kind: :run(Run { difficulty: run.difficulty, is_open: true, closes: run.closes }),
      }
    }
  }

  links = @links.map(link => match link.kind {
    :run(run) => Link { ..link, kind: :run(Run { ..run, is_open: true }) }
    :lift(_) => link
  })

  Area { ..self, links }
}

fn Area.check_is_distinct(self, junction: Junction, ignored: Size?) {
  for id, other in @junctions {
    if ignored == some(id) { continue }
    if other.name == junction.name { fail Refusal.name_taken(other.name) }
    if other.spot == junction.spot { fail Refusal.spot_taken(other.name) }
  }
}

fn check_link(junctions: [Junction], link: Link) {
  require link.from < junctions.size and link.to < junctions.size

  if link.from == link.to { fail Refusal.same_ends(link.name) }
  if link.kind is :run(_) and not is_downhill(junctions[link.from], junctions[link.to]) {
    fail Refusal.not_downhill(link.name)
  }
}
