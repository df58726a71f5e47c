// The words and symbols that the screen and the printed signs share.
import ./area { Level }
import ./clock_text
import ./timetable { Departure }

// Each level has a shape, so that it can be told without color.
pub table level_mark(level: Level) -> Str {
  :green => "●"
  :blue  => "■"
  :red   => "▲"
  :black => "◆"
}

pub fn level_title(level: Level) -> Text { "{level_mark(level)} {level.name}" }

pub fn departure_text(departure: Departure) -> Text {
  match departure {
    :no_way => "no way"
    :by(time) => clock_text.format(time)
    :any_time => "any time"
  }
}
