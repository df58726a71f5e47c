// The questions that describe a junction, and what their answers mean.
import unicode
import ./area { Altitude, Area, Junction, Name, Spot }

pub table Question | label: Str      | rule: Str {
  title            | "Name"          | "A name is one line of text."
  altitude         | "Altitude (m)"  | "Give a whole number of meters, from -500 to 9000."
  village          | "Village (y/n)" | "Answer y if skiers can stay here, and n if not."
}

// If nothing is typed, the suggestion stands.
pub data Field { question: Question, suggestion: Text, typed: Text = "" }

// `id` is none for something new.
pub type Subject = junction(id: Size?, spot: Spot)

pub data Form { title: Text, subject: Subject, fields: List<Field>, problem: Text = "" }

// The answer to this question can't be used.
pub data BadAnswer { question: Question }

pub fn new_junction(area: Area, spot: Spot) -> Form {
  var number = 1
  while area.junction_named("Junction {number}") is not none { number += 1 }

  // The map is a view of the mountain's face, so suggest an altitude that falls with each row.
  altitude = (3000 - 250 * spot.y).clamp(0, 9000)
  junction_form("New junction", none, Junction { name: "Junction {number}", spot, altitude })
}

pub fn for_junction(area: Area, id: Size) -> Form {
  junction_form("Junction", id, area.junctions[id])
}

fn junction_form(title: Str, id: Size?, junction: Junction) -> Form {
  Form {
    title,
    subject: :junction(id, junction.spot),
    fields: [
      Field { question: :title, suggestion: junction.name },
      Field { question: :altitude, suggestion: "{junction.altitude}" },
      Field { question: :village, suggestion: if junction.is_village { "y" } else { "n" } },
    ],
  }
}

// Makes the change that the form describes. If that fails, the area is as it was.
pub fn Form.apply(self, edit area: Area) {
  name = Name.of(@answer(:title)) else fail BadAnswer { question: :title }
  match @subject {
    :junction(existing, spot) => {
      altitude = Altitude.of(@number(:altitude)) else fail BadAnswer { question: :altitude }
      junction = Junction { name, spot, altitude, is_village: @is_village() }
      if existing is some(id) {
        area.change_junction(id, junction)
      } else {
        area.add_junction(junction)
      }
    }
  }
}

fn Form.answer(self, question: Question) -> Text {
  field = @fields.first_where(it => it.question == question) else panic("the form asks that")
  typed = unicode.trim(field.typed)
  if typed.is_empty() { field.suggestion } else { typed }
}

fn Form.number(self, question: Question) -> Int {
  @answer(question).to_int() else fail BadAnswer { question }
}

fn Form.is_village(self) -> Bool {
  match @answer(:village).lower_ascii() {
    "y" | "yes" => true
    "n" | "no" => false
    else => fail BadAnswer { question: :village }
  }
}
