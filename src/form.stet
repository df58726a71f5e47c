// The questions that describe a junction, a lift, a run or the end of the day, and what their
// answers mean.
import unicode
import ./area {
  Altitude, Area, ClockTime, EndOfDay, Junction, Kind, Level, Lift, Link, MarginMinutes, Name,
  QueueMinutes, Run, Spot, TravelMinutes,
}
import ./clock_text

pub table Question | label: Str      | rule: Str {
  title            | "Name"          | "A name is one line of text."
  altitude         | "Altitude (m)"  | "Give a whole number of meters, from -500 to 9000."
  village          | "Village (y/n)" | "Answer y if skiers can stay here, and n if not."
  closes           | "Closes at"     | "Give a time on the 24-hour clock, such as 16:30."
  queue            | "Queue (min)"   | "Give a whole number of minutes, from 0 to 1439."
  minutes          | "Takes (min)"   | "Give a whole number of minutes, from 1 to 1439."
  difficulty       | "Difficulty"    | "Give green, blue, red or black, or 1 to 4."
  run_closes       | "Closes at"     | "Give a time from 00:00 to 23:59, or none."
  dusk             | "Dusk"          | "Give a time from 00:00 to 23:59, or none."
  margin           | "Margin (min)"  | "Give a whole number of minutes, from 0 to 120."
}

// If nothing is typed, the suggestion stands.
pub data Field { question: Question, suggestion: Text, typed: Text = "" }

// `id` is none for something new.
pub type Subject = junction(id: Size?, spot: Spot) | link(id: Size?, Link) | end_of_day

pub data Form { title: Text, subject: Subject, fields: List<Field>, problem: Text = "" }

// The answer to this question can't be used.
pub data BadAnswer { question: Question }

pub fn new_junction(area: Area, spot: Spot) -> Form {
  var number = 1
  while area.junction_named("Junction {number}") is not none { number += 1 }

  // The map is a view of the mountain's face, so suggest an altitude that falls with each row.
  altitude = (3000 - 250 * spot.y).clamp(0, 9000)
  junction_form("New junction", none, Junction { name: "Junction {number}", spot, altitude })
}

pub fn for_junction(area: Area, id: Size) -> Form {
  junction_form("Junction", id, area.junctions[id])
}

fn junction_form(title: Str, id: Size?, junction: Junction) -> Form {
  Form {
    title,
    subject: :junction(id, junction.spot),
    fields: [
      Field { question: :title, suggestion: junction.name },
      Field { question: :altitude, suggestion: "{junction.altitude}" },
      Field { question: :village, suggestion: if junction.is_village { "y" } else { "n" } },
    ],
  }
}

pub fn new_lift(area: Area, from: Size, to: Size) -> Form {
  kind = Kind.lift(Lift { closes: 16 * 60 + 30, queue: 5 })
  link_form("New lift", none, Link {
    name: "{area.junctions[to].name} lift",
    from,
    to,
    minutes: 10,
    kind,
  })
}

pub fn new_run(area: Area, from: Size, to: Size) -> Form {
  kind = Kind.run(Run { difficulty: :blue })
  link_form("New run", none, Link {
    name: "{area.junctions[to].name} run",
    from,
    to,
    minutes: 10,
    kind,
  })
}

pub fn for_link(area: Area, id: Size) -> Form {
  link = area.links[id]
  link_form(if link.kind is :lift(_) { "Lift" } else { "Run" }, id, link)
}

fn link_form(title: Str, id: Size?, link: Link) -> Form {
  var fields: List<Field> = [Field { question: :title, suggestion: link.name }]
  match link.kind {
    :lift(lift) => {
      fields.push(Field { question: :closes, suggestion: clock_text.format(lift.closes) })
      fields.push(Field { question: :queue, suggestion: "{lift.queue}" })
    }
    :run(run) => fields.push(Field { question: :difficulty, suggestion: run.difficulty.name })
  }

  fields.push(Field { question: :minutes, suggestion: "{link.minutes}" })
  if link.kind is :run(run) { fields.push(time_field(:run_closes, run.closes)) }
  Form { title, subject: :link(id, link), fields }
}

pub fn for_end_of_day(area: Area) -> Form {
  Form {
    title: "End of the day",
    subject: :end_of_day,
    fields: [
      time_field(:dusk, area.end_of_day.dusk),
      Field { question: :margin, suggestion: "{area.end_of_day.margin}" },
    ],
  }
}

fn time_field(question: Question, time: ClockTime?) -> Field {
  Field { question, suggestion: time.map(it => clock_text.format(it)) else "none" }
}

// Makes the change that the form describes. If that fails, the area is as it was.
pub fn Form.apply(self, edit area: Area) {
  match @subject {
    :junction(existing, spot) => {
      name = @name()
      altitude = Altitude.of(@number(:altitude)) else fail BadAnswer { question: :altitude }
      junction = Junction { name, spot, altitude, is_village: @is_village() }
      if existing is some(id) {
        area.change_junction(id, junction)
      } else {
        area.add_junction(junction)
      }
    }
    :link(existing, before) => {
      name = @name()
      kind = @kind(before.kind)
      minutes = TravelMinutes.of(@number(:minutes)) else fail BadAnswer { question: :minutes }
      link = Link { ..before, name, minutes, kind }
      if existing is some(id) { area.change_link(id, link) } else { area.add_link(link) }
    }
    :end_of_day => {
      dusk = @time_or_none(:dusk)
      margin = MarginMinutes.of(@number(:margin)) else fail BadAnswer { question: :margin }
      area.set_end_of_day(EndOfDay { dusk, margin })
    }
  }
}

fn Form.answer(self, question: Question) -> Text {
  field = @fields.first_where(it => it.question == question) else panic("the form asks that")
  typed = unicode.trim(field.typed)
  if typed.is_empty() { field.suggestion } else { typed }
}

fn Form.name(self) -> Name {
  Name.of(@answer(:title)) else fail BadAnswer { question: :title }
}

fn Form.number(self, question: Question) -> Int {
  @answer(question).to_int() else fail BadAnswer { question }
}

fn Form.time_or_none(self, question: Question) -> ClockTime? {
  answer = @answer(question)
  if answer.lower_ascii() == "none" { return none }
  time = clock_text.parse(answer) else fail BadAnswer { question }
  time
}

fn Form.is_village(self) -> Bool {
  match @answer(:village).lower_ascii() {
    "y" | "yes" => true
    "n" | "no" => false
    else => fail BadAnswer { question: :village }
  }
}

fn Form.kind(self, before: Kind) -> Kind {
  match before {
    :lift(_) => :lift(Lift {
      closes: clock_text.parse(@answer(:closes)) else fail BadAnswer { question: :closes },
      queue: QueueMinutes.of(@number(:queue)) else fail BadAnswer { question: :queue },
    })
    :run(run) => {
      answer = @answer(:difficulty).lower_ascii()
      difficulty = Level.all.first_where(
        level => answer == level.name or answer == "{Int(level) + 1}"
      ) else fail BadAnswer { question: :difficulty }
      :run(Run { ..run, difficulty, closes: @time_or_none(:run_closes) })
    }
  }
}
