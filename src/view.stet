// What the screen shows, and what each key does.
import extra/term_ui as ui
import extra/tui { Editor, Frame, Style, StyledRange }
import ./app { App }
import ./checklist
import ./description { Description }
import ./dialogs
import ./drawing
import ./flag { Span }

const flag_style = Style { color: :red, bold: true, underline: true }
const muted = Style { dim: true }

// This runs again after every key, so the state changes only inside a handler.
pub fn show(edit app: App) {
  claim never uses ui.quit except [quit_if_done]
  claim before dialogs.unsaved(asked) { asked.mode is :unsaved }
  claim before App.save(_, is_forced) {
    not is_forced or last ui.is_pressed(:char('o')) returned true
  }

  title = if app.is_modified() { "{app.name} (not saved)" } else { "{app.name}" }
  ui.row(height: :fill, () => {
    ui.column(width: :fill, () => {
      ui.panel(title, height: :fill, () => text_area(edit app))
      flag_list(app)
    })

    group_panel(app)
  })

  status_line(app)
  ui.label(
    "F1 help  F2 alphabet  F3 next flag  F4 checklist  Tab group  ^S save  ^Q quit",
    style: muted,
  )

  if ui.is_pressed(:function(1)) { app.open(:help) }
  if ui.is_pressed(:function(2)) { app.open(:alphabet(app.described.alphabet)) }
  if ui.is_pressed(:function(3)) { app.go_to_next_flag() }
  if ui.is_pressed(:tab) { app.turn_groups(1) }
  if ui.is_pressed(:tab, mods: :shift) { app.turn_groups(-1) }
  if ui.is_pressed(:function(4)) { app.open_checklist() }
  if is_control('p') { app.print() }
  if is_control('s') { app.save() }
  if is_control('q') or is_control('c') { app.ask_to_quit() }

  mode = copy app.mode
  match mode {
    :editing => {}
    :unsaved => dialogs.unsaved(edit app)
    :overwrite => dialogs.overwrite(edit app)
    :help => dialogs.help(edit app)
    :alphabet(draft) => dialogs.choose_alphabet(edit app, draft)
    :checklist(lines) => dialogs.checklist(edit app, lines.value)
  }

  quit_if_done(app)
}

fn quit_if_done(app: App) {
  claim before ui.quit() { app.is_done }

  if app.is_done { ui.quit() }
}

fn is_control(letter: Char) -> Bool { ui.is_pressed(:char(letter), mods: :ctrl) }

fn status_line(app: App) {
  notice = app.notice else return makeup_line(app.described.value)
  ui.text(notice.text, style: Style {
    color: if notice.is_failure { :red } else { :green },
    bold: true,
  })
}

// The facsimiles come last, so a line that has them wraps and isn't cut short.
fn makeup_line(described: Description) {
  line = checklist.summary(described)
  if described.is_facsimile.has(true) { ui.text(line) } else { ui.label(line) }
}

fn text_area(edit app: App) {
  ui.with_size((columns, rows) => {
    ui.on_event(event => app.edit_text(event, columns, rows))
    ui.canvas((edit frame) => draw_text(edit frame, app))
  })
}

fn draw_text(edit frame: Frame, app: App) {
  // The editor shows the rows that end at its cursor. So this lays out a copy whose cursor is
  // lower, to keep some of what follows the caret in sight.
  var lowered = Editor.with_text(app.described.text, []), rows_below = 0
  lowered.set_cursor(app.caret())
  while rows_below < frame.rows / 2 and lowered.move_by_row(true, frame.columns) { rows_below += 1 }

  (rows, (_, lowered_row)) =
    lowered.visible_rows(frame.columns, frame.rows, colors(app.described.value))
  for at, row in rows { frame.put_row(0, at, row) }
  (_, (column, _)) = app.editor.visible_rows(frame.columns, frame.rows)
  if app.mode is :editing { frame.cursor = (column, lowered_row - rows_below) }
  if app.described.text.is_empty() {
    frame.put(0, 0, "Such as: A-F8 G4, pp. [8], 96. Lacks G4.", muted)
  }
}

// The colors show how each part of the description was understood.
fn colors(described: Description) -> List<StyledRange> {
  var ranges = List<StyledRange>()
  if described.formula is some(span) {
    ranges.push(styled(span, Style { color: :cyan, bold: true }))
  }

  if described.pages is some(pages) { ranges.push(styled(pages.span, Style { color: :cyan })) }
  for other in described.restated { ranges.push(styled(other.span, Style { color: :cyan })) }
  for mention in described.mentions {
    color: tui.Color = if mention.is_missing {
      :magenta
    } else if mention.is_beside {
      :yellow
    } else {
      :green
    }

    ranges.push(styled(mention.place, Style { color }))
  }

  ranges + described.flags.map(flag => styled(flag.span, flag_style))
}

fn styled(span: Span, style: Style) -> StyledRange {
  StyledRange { start: span.start, end: span.end, style }
}

fn group_panel(app: App) {
  title = if app.focus is some(focus) { drawing.title(app.described.value, focus) } else { "Group" }

  // The border and the padding take four columns.
  ui.panel(
    title,
    width: :fixed(drawing.columns_needed(app.described.value) + 4),
    padding: (1, 0),
    () => {
      focus = app.focus else return ui.text("There's no group at the caret.", style: muted)
      ui.canvas((edit frame) => drawing.draw(edit frame, app.described.value, focus))
    },
  )
}

const flag_rows = 5

// Lists as many flags as fit, keeping the caret's one in sight.
fn flag_list(app: App) {
  flags = app.described.flags
  title = if flags.is_empty() {
    "Checks"
  } else {
    flags.size.with_noun("disagreement", "disagreements")
  }

  ui.panel(title, height: :fixed(flag_rows + 2), () => {
    current = app.current_flag()
      else return ui.text(all_clear(app.described.value), style: Style { color: :green })
    first = if flags.size <= 2 { 0 } else { min(current, flags.size - 2) }
    for at in first..min(first + flag_rows, flags.size) {
      ui.row(gap: 1, () => {
        ui.label(if at == current { "▸" } else { "!" }, style: Style { color: :red, bold: true })
        ui.text(flags[at].message, style: Style { bold: at == current }, width: :fill)
      })
    }
  })
}

fn all_clear(described: Description) -> Str {
  if described.formula is none { return "" }
  if described.pages is none {
    "No disagreements, but no pages are stated yet."
  } else {
    "Formula, pages and notes agree."
  }
}
