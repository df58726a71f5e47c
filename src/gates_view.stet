// The table of warning times at every gate, for the chosen village.
import extra/term_ui as ui
import extra/tui { Style }
import ./area { Area, Level }
import ./clock_text
import ./gates
import ./timetable { Skier }
import ./wording { NameCounts, level_title, lift_details, warning_text }

pub fn show(area: Area, skier: Skier) {
  all = gates.for_village(area, skier.home)
  names = NameCounts.among(area, link => link.kind is :lift(_))
  title = "Last time to join each queue and get home to {area.junctions[skier.home].name}"
  ui.panel(title, height: :fill, padding: (1, 0), () => {
    ui.row(() => {
      levels = Level.all.map(level => level_title(level))
      table_row("Lift", "Closes", levels, skier.level, Style { underline: true })
      ui.label(" ")  // This stands above the list's scrollbar.
    })

    ui.scroll_list("gates", all.size, index => {
      gate = all[index]
      times = gate.times.map(time => warning_text(time))
      table_row(gate.link.name, clock_text.format(gate.lift.closes), times, skier.level, Style {})
      if names.is_shared(gate.link.name) {
        details = lift_details(area, gate.link, gate.lift, name => name)
        ui.text("  {details}", style: Style { dim: true })
      }
    })
  })
}

fn table_row(lift: Str, closes: Str, by_level: [Text], chosen: Level, style: Style) {
  ui.row(gap: 2, () => {
    ui.text(lift, style: style, width: :fill)
    ui.label(closes, style: style, width: :fixed(6))
    for index, text in by_level {
      ui.label(text, style: Style { ..style, bold: index == Int(chosen) }, width: :fixed(10))
    }
  })
}
