// Works out what's in each cell of the signs for the lift gates. Skiers from every village pass the
// same gate, so each sign has a row for each village and a column for each level.
import ./area { Area, Level }
import ./clock_text
import ./gates { Gate }
import ./journey { Delay, gets_home_despite, minutes_lost }
import ./timetable { Departure, Skier, solve }
import ./wording { level_title, warning_text }

// `rows` is the sign's table, cell by cell.
pub data Sign { gate: Gate, rows: List<List<Text>> }

// Returns a sign for each lift, in order of their names. There are none if there are no villages.
pub fn all_signs(area: Area) -> List<Sign> {
  claim area.villages().is_empty() or result.map(sign => sign.gate.id) == gates.lifts_by_name(area)
  claim every sign in result { is_right(area, sign) }

  villages = area.villages()
  by_village = villages.map(home => gates.for_village(area, home))
  first = by_village.first() else return []
  List.filled_by(first.size, index => {
    rows =
      List.filled_by(villages.size, at => village_row(area, villages[at], by_village[at][index]))
    Sign { gate: first[index], rows: [titles()] + rows }
  })
}

// Below the titles, each village has a row. The cell under a level's title has that level's time
// for riding this lift and getting to that village, rounded down.
spec fn is_right(area: Area, sign: Sign) -> Bool {
  villages = area.villages()
  villages.size > 0
    and gates.is_right(area, villages[0], sign.gate)
    and sign.rows.size == villages.size + 1
    and (every row in sign.rows { row.size == 5 })
    and every at, home in villages {
      sign.rows[at + 1][0] == area.junctions[home].name and every level: Level {
        time = gates.last_starts(area, Skier { home, level })[sign.gate.id]
        sign.rows[0][Int(level) + 1] == level_title(level)
          and cell(sign, at, level) == warning_text(rounded_down(time))
      }
    }
}

// What's printed for a village and a level, where `at` is the village's position among the
// villages.
spec fn cell(sign: Sign, at: Size, level: Level) -> Text {
  require at + 1 < sign.rows.size and Int(level) + 1 < sign.rows[at + 1].size

  sign.rows[at + 1][Int(level) + 1]
}

fn titles() -> List<Text> {
  ["Home village"] + Level.all.map(level => level_title(level))
}

fn village_row(area: Area, home: Size, gate: Gate) -> List<Text> {
  [area.junctions[home].name] + gate.times.map(time => warning_text(rounded_down(time)))
}

// A five-minute mark is easier to remember. The next one is never used, even if it's nearer, since
// a gate's time is already the last safe minute.
fn rounded_down(departure: Departure) -> Departure {
  if departure is :by(time) { :by(time - time % 5) } else { departure }
}

// A cell says "don't ride" exactly where the table of gates does. Any other reads as a time on a
// five-minute mark, which is the table's or up to four minutes before it.
pub proof fn a_sign_keeps_close_to_the_table(
  area: Area,
  sign: Sign,
  at: Size,
  level: Level,
  gate: Gate,
) {
  require is_right(area, sign) and at < area.villages().size
  require gates.is_right(area, area.villages()[at], gate) and gate.id == sign.gate.id

  claim (cell(sign, at, level) == "don't ride")
    == (warning_text(gate.times[Int(level)]) == "don't ride")
  claim cell(sign, at, level) == "don't ride"
    or (clock_text.parse(cell(sign, at, level)) is some(printed)
      and clock_text.parse(warning_text(gate.times[Int(level)])) is some(exact)
      and printed % 5 == 0
      and exact - 5 < printed <= exact)

  // Every lift closes, so no gate says "any time".
  prove gate.times[Int(level)] is not :any_time

  if gate.times[Int(level)] is :by(time) {
    clock_text.every_time_reads_back(time)
    clock_text.every_time_reads_back(time - time % 5)
  }
}

// A skier who joins the queue by the time that they read on a sign, and loses no more than the
// margin anywhere on the way, gets home.
pub proof fn trusting_a_sign_gets_home(
  area: Area,
  sign: Sign,
  at: Size,
  skier: Skier,
  now: Size,
  delays: [Delay],
) {
  require is_right(area, sign) and at < area.villages().size and skier.home == area.villages()[at]
  require clock_text.parse(cell(sign, at, skier.level)) is some(printed) and now <= printed
  require minutes_lost(delays) <= area.end_of_day.margin

  claim if solve(area, skier).route(area, skier, sign.gate.link.to) returns route
      and delays.size == route.size + 1 {
    gets_home_despite(
      area,
      skier.home,
      skier.level,
      sign.gate.link.from,
      now,
      [sign.gate.id] + route,
      delays,
    )
  }

  gates.no_delay_within_the_margin_strands_a_rider(area, skier, sign.gate.id, now, delays)
}

// Whatever makes no gate's time later, such as closing a run, makes no sign's time later either.
pub proof fn rounding_keeps_times_in_order(earlier: Departure, later: Departure) {
  require earlier.lateness() <= later.lateness()

  claim rounded_down(earlier).lateness() <= rounded_down(later).lateness()
}
