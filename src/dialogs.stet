// The boxes that open over the description.
import extra/term_ui as ui
import extra/tui { Run, Style }
import ./alphabet { Alphabet, capital, letter_of }
import ./app { App }

fn key_line(text: Str) { ui.text(text, style: Style { bold: true }) }

pub fn unsaved(edit app: App) {
  claim before App.discard_and_quit(_) { last ui.is_pressed(:char('n')) returned true }

  ui.dialog("unsaved", "Quit", gap: 1, () => {
    ui.text("Save your changes to {app.name}?")
    key_line("y save   n discard them   Esc go back")
    if ui.is_pressed(:char('y')) { app.save_and_quit() }
    if ui.is_pressed(:char('n')) { app.discard_and_quit() }
    if ui.is_pressed(:escape) { app.close_dialog() }
  })
}

pub fn overwrite(edit app: App) {
  ui.dialog("overwrite", "Not saved", gap: 1, () => {
    ui.text("Something else has changed {app.name} since you opened it.")
    key_line("o overwrite it   Esc go back")
    if ui.is_pressed(:char('o')) { app.save(is_forced: true) }
    if ui.is_pressed(:escape) { app.close_dialog() }
  })
}

pub fn checklist(edit app: App, lines: [Text]) {
  ui.dialog("checklist", "Checklist", width: :percent(100), height: :percent(100), () => {
    ui.scroll_list("lines", lines.size, at => {
      is_missing = lines[at].starts_with("MISSING")
      ui.text(lines[at], style: Style { color: if is_missing { :magenta } else { :usual } })
    })

    key_line("↑ ↓ scroll   p print to a file   Esc go back")
    if ui.is_pressed(:char('p')) or ui.is_pressed(:char('p'), mods: :ctrl) { app.print() }
    if ui.is_pressed(:escape) or ui.is_pressed(:function(4)) { app.close_dialog() }
  })
}

pub fn choose_alphabet(edit app: App, draft: Alphabet) {
  ui.dialog("alphabet", "Alphabet", width: :fixed(58), gap: 1, () => {
    ui.text("Type a letter to omit it, or to put it back.")
    ui.styled_text(List.filled_by(26, letter => {
      if draft.has(letter) {
        Run { text: "{capital(letter)} " }
      } else {
        Run { text: "· ", style: Style { color: :red } }
      }
    }))

    ui.text("{(26 - draft.omitted.size).with_noun("letter", "letters")}: {draft}.")
    key_line("Enter use it   Esc go back")
    if ui.is_pressed(:enter) { app.choose_alphabet(draft) }
    if ui.is_pressed(:escape) { app.close_dialog() }
    ui.on_event(event => {
      :key(:char(char), :plain) = event else return false
      var changed = draft
      changed.toggle(letter_of(char) else return false)
      app.open(:alphabet(changed))
      true
    })
  })
}

const help_text = """
  Write your description as usual. These parts of it are understood:
  Formula       Collation: pi2 *4 A-F8 G4.   A-2C8   A-Cc^8   A-M8/4
                G4(-G4) was issued without G4. B8(B3+1) has an extra leaf.
  Pages         pp. [8], viii, 1-96, [2]     [8] is 8 unnumbered pages.
  Leaves        ff. [4], 48   pp. viii, ff. 48   51 (of 52) leaves
                State them in a sentence or parentheses of their own. Then
                f. 12, ff. 3-6, f. 12v or f. x verso works as G4 does.
  Missing       Lacks 3 leaves (A1, B2.7).   G4 missing.   Lacks pp. 3-4.
  Inserted      Errata leaf inserted after G4.   (Not after f. 12 or p. 12.)
  Pictures      Frontispiece and 2 plates, facing B1 and p. 40.
                Woodcuts on C2, C3v.   Lacks the map facing D1.
  Anything else that names a leaf, a page or a gathering goes on the
  checklist, as "Tear to B2" does. Part one note from the next with ; or .

  The formula and stated pages or leaves turn cyan, a missing leaf magenta, a
  plate's place yellow, any other leaf green, and whatever disagrees red.

  F2  choose the alphabet      Tab, Shift-Tab  draw another group
  F3  go to the next flag      ^Z, ^R          undo, redo
  F4  see the checklist        ^P              print it to a file
  ^S  save                     ^Q              quit
  """

pub fn help(edit app: App) {
  ui.dialog("help", "Help", width: :fixed(80), () => {
    ui.text(help_text)
    key_line("Esc go back")
    if ui.is_pressed(:escape) or ui.is_pressed(:function(1)) { app.close_dialog() }
  })
}
