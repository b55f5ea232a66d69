// The boxes that open over the description.
import extra/term_ui as ui
import extra/tui { Run, Style }
import ./alphabet { Alphabet, capital, letter_of }
import ./app { App }

fn key_line(text: Str) { ui.text(text, style: Style { bold: true }) }

pub fn unsaved(edit app: App) {
  ui.dialog("unsaved", "Quit", gap: 1, () => {
    ui.text("Save your changes to {app.name}?")
    key_line("y save   n discard them   Esc go back")
    if ui.is_pressed(:char('y')) { app.save_and_quit() }
    if ui.is_pressed(:char('n')) { app.discard_and_quit() }
    if ui.is_pressed(:escape) { app.close_dialog() }
  })
}

pub fn overwrite(edit app: App) {
  ui.dialog("overwrite", "Not saved", gap: 1, () => {
    ui.text("Something else has changed {app.name} since you opened it.")
    key_line("o overwrite it   Esc go back")
    if ui.is_pressed(:char('o')) { app.save(is_forced: true) }
    if ui.is_pressed(:escape) { app.close_dialog() }
  })
}

pub fn checklist(edit app: App, lines: [Text]) {
  ui.dialog("checklist", "Checklist", width: :percent(100), height: :percent(100), () => {
    ui.scroll_list("lines", lines.size, at => {
      is_missing = lines[at].starts_with("MISSING")
      ui.text(lines[at], style: Style { color: if is_missing { :magenta } else { :usual } })
    })

    key_line("↑ ↓ scroll   p print to a file   Esc go back")
    if ui.is_pressed(:char('p')) or ui.is_pressed(:char('p'), mods: :ctrl) { app.print() }
    if ui.is_pressed(:escape) or ui.is_pressed(:function(4)) { app.close_dialog() }
  })
}

pub fn choose_alphabet(edit app: App, draft: Alphabet) {
  ui.dialog("alphabet", "Alphabet", width: :fixed(58), gap: 1, () => {
    ui.text("Type a letter to omit it from ranges, or to put it back.")
    ui.styled_text(List.filled_by(26, letter => {
      if draft.has(letter) {
        Run { text: "{capital(letter)} " }
      } else {
        Run { text: "· ", style: Style { color: :red } }
      }
    }))

    ui.text("{(26 - draft.omitted.size).with_noun("letter", "letters")}: {draft}.")
    key_line("Enter use it   Esc go back")
    if ui.is_pressed(:enter) { app.choose_alphabet(draft) }
    if ui.is_pressed(:escape) { app.close_dialog() }
    ui.on_event(event => {
      :key(:char(char), :plain) = event else return false
      var changed = draft
      changed.toggle(letter_of(char) else return false)
      app.open(:alphabet(changed))
      true
    })
  })
}
