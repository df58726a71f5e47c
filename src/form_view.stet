// A form, as a dialog. Enter goes to the next field, and on the last one it submits the form.
import extra/term_ui as ui
import extra/tui { Style }
import ./form { Form }

pub type Outcome = editing | submitted | canceled

pub fn show(edit form: Form) -> Outcome {
  var outcome = Outcome.editing
  ui.dialog("form", form.title, width: :fixed(60), () => {
    for index in 0..form.fields.size {
      question = form.fields[index].question
      ui.row(() => {
        ui.label(
          question.label,
          style: Style { bold: ui.has_focus(question.name) },
          width: :fixed(16),
        )
        edit field = form.fields[index]
        if ui.text_input(question.name, edit field.typed, placeholder: field.suggestion) {
          if form.fields.get(index + 1) is some(next) {
            ui.focus(next.question.name)
          } else {
            outcome = :submitted
          }
        }
      })
    }

    if not form.problem.is_empty() {
      ui.text(form.problem, style: Style { color: :red, bold: true })
    }

    ui.label("Type to replace a value, or press Enter to keep it.", style: Style { dim: true })
    if ui.is_pressed(:escape, help: "cancel") { outcome = :canceled }
  })

  outcome
}
