// What the screen shows, and what each key does.
import extra/term_ui as ui
import extra/tui { Style }
import ./agenda { Item }
import ./app { App }
import ./board
import ./clock { minutes_step }
import ./form
import ./handout
import ./room { Offer, Outcome }
import ./schedule { Stretch }

const page_step = 10

// On a wider board, it's hard to follow a row from its title to its lengths.
const max_board_width = 110

const key_hints: List<Text> = [
  "? help  a topic  s session  f fixed  m meeting  Enter edit  d delete  u undo",
  "J K move  ←→ nest  1-5 priority  + - ideal  p park  v view  w write  q quit",
  "t take to another stretch  T find room for what doesn't fit",
]

const help = """
  Each stretch between fixed items is shared among its topics. The lowest
  priorities are squeezed first, and left out if their minimums don't fit.

  ↑ ↓   k j   select an item (also Page Up, Page Down, Home and End)
  K J         move it up or down (also Shift-↑ and Shift-↓)
  → ←   l h   nest it in the session above, or take it out
  t           take a topic to another stretch, chosen from a list
  T           find room in other stretches for every topic that doesn't fit
  a s f       add a topic, a session or a fixed item
  Enter   e   edit it
  Delete  d   delete it (a session's topics are kept)
  m           change the meeting's title and hours

  1 to 5      set the priority, where 1 is highest
  + -         lengthen or shorten the ideal length by {minutes_step} minutes
  ] [         the same for the shortest length
  p           park it, or bring it back
              On a session, these four apply to every topic in it.
  P           park every topic that doesn't fit

  u r         undo, redo
  v w         view the agenda to send around, or write it to a text file
  q           quit (changes are saved as you go)
  """

// This runs again after every key, so the state changes only inside `if ui.is_pressed(…)`.
// `write_handout` saves the text that it's given, and returns what to tell the organizer.
pub fn show(edit app: App, write_handout: fn(Str) -> Text) {
  // A notice lasts until the next key.
  ui.intercept_keys(_ => {
    app.clear_notice()
    false
  })

  match app.page {
    :board => ui.with_size((columns, rows) => {
      width = min(columns, max_board_width)
      ui.column(width: :fixed(width), () => board_page(edit app, width, rows))
    })
    :handout => text_page(edit app, handout.text(app.day), "w write to a file  Esc back  q quit")
    :help => text_page(edit app, help, "Esc back  q quit")
  }

  if is_typed('v') {
    app.page = if app.page is :handout { :board } else { :handout }
  }

  if is_typed('?') {
    app.page = if app.page is :help { :board } else { :help }
  }

  if is_typed('w') { app.notify(write_handout(handout.text(app.day))) }
  if is_typed('q') { ui.quit() }
  form_dialog(edit app)
  stretch_dialog(edit app)
}

fn board_page(edit app: App, columns: Size, rows: Size) {
  meeting = app.day.agenda.meeting
  ui.row(gap: 2, padding: (1, 0), () => {
    ui.label(meeting.title, style: Style { bold: true }, width: :fill)
    ui.label(clock.range_text(meeting.start, meeting.end))
  })

  ui.canvas((edit frame) => board.draw(edit frame, app.day, app.selected))
  ui.column(padding: (1, 0), () => {
    // The messages can have all but the padding, the title's row and the hints.
    notice = fitting_notice(app, max(columns - 2, 0), rows - 1 - key_hints.size)
    messages(app.warning, notice)
    if notice.is_empty() { outlook(app) }
    for hint in key_hints { ui.label(hint, style: board.muted) }
  })

  selection_keys(edit app)
  moving_keys(edit app)
  topic_keys(edit app)
  entry_keys(edit app)
  if is_typed('u') { app.undo() }
  if is_typed('r') { app.redo() }
}

fn text_page(edit app: App, text: Str, keys: Str) {
  lines = text.lines()
  ui.column(padding: (1, 0), () => {
    ui.scroll_list(app.page.name, lines.size, at => ui.text(lines[at]))
    messages(app.warning, app.notice.text)
    ui.label("↑↓ scroll  {keys}", style: board.muted)
  })

  if ui.is_pressed(:escape) { app.page = :board }
}

fn messages(warning: Str, notice: Str) {
  if not warning.is_empty() { ui.text(warning, style: board.misfit) }
  if not notice.is_empty() { ui.text(notice, style: Style { bold: true }) }
}

// It's chosen for each frame, since a resize or a warning can change the room that there is.
fn fitting_notice(app: App, columns: Size, rows: Int) -> Text {
  short = app.notice.short else return app.notice.text
  spare = max(rows - wrapped_height(app.warning, columns), 1)  // The hints give way to one row.
  if wrapped_height(app.notice.text, columns) <= spare { app.notice.text } else { short }
}

fn wrapped_height(text: Str, columns: Size) -> Size {
  if text.is_empty() { 0 } else { tui.wrap([tui.Run { text }], columns).size }
}

fn outlook(app: App) {
  if app.day.agenda.items.is_empty() {
    return ui.label("Press a to add a topic, f for a fixed item, or m to set the meeting's hours.")
  }

  titles = app.day.proposals().map(at => app.day.agenda.items[at].title)
  if titles.is_empty() { return ui.label("Everything fits.", style: board.at_ideal) }
  count = titles.size.with_noun("topic that doesn't", "topics that don't")
  found = app.destinations.count(stretch => stretch is not none)
  hint = if found > 0 { "T finds room for {found.with_commas()}. " } else { "" }
  ui.label("{hint}P parks {count} fit: {titles.join(", ")}", style: board.misfit)
}

fn is_typed(char: Char) -> Bool { ui.is_pressed(:char(char)) }

fn selection_keys(edit app: App) {
  if ui.is_pressed(:up) or is_typed('k') { app.select(app.selected - 1) }
  if ui.is_pressed(:down) or is_typed('j') { app.select(app.selected + 1) }
  if ui.is_pressed(:page_up) { app.select(app.selected - page_step) }
  if ui.is_pressed(:page_down) { app.select(app.selected + page_step) }
  if ui.is_pressed(:home) { app.select(0) }
  if ui.is_pressed(:end) { app.select(app.day.agenda.items.size) }
}

fn moving_keys(edit app: App) {
  if ui.is_pressed(:up, mods: :shift) or is_typed('K') { app.move(:up) }
  if ui.is_pressed(:down, mods: :shift) or is_typed('J') { app.move(:down) }
  if ui.is_pressed(:right) or is_typed('l') { app.move(:inward) }
  if ui.is_pressed(:left) or is_typed('h') { app.move(:outward) }
  if is_typed('t') { app.offer_stretches() }
  if is_typed('T') { app.find_room() }
}

fn topic_keys(edit app: App) {
  for index, digit in "12345".char_list() {
    if is_typed(digit) { app.set_priority(index + 1) }
  }

  if is_typed('+') or is_typed('=') { app.adjust_ideal(minutes_step) }
  if is_typed('-') { app.adjust_ideal(-minutes_step) }
  if is_typed(']') { app.adjust_shortest(minutes_step) }
  if is_typed('[') { app.adjust_shortest(-minutes_step) }
  if is_typed('p') { app.toggle_parked() }
  if is_typed('P') { app.park_proposals() }
}

fn entry_keys(edit app: App) {
  if is_typed('a') { app.form = form.blank(:topic) }
  if is_typed('s') { app.form = form.blank(:session) }
  if is_typed('f') { app.form = form.blank(:fixed) }
  if is_typed('m') { app.form = form.of_meeting(app.day.agenda.meeting) }
  if ui.is_pressed(:enter) or is_typed('e') { app.edit_selected() }
  if ui.is_pressed(:delete) or is_typed('d') { app.remove() }
}

fn form_dialog(edit app: App) {
  edit open = app.form else return
  var is_submitted = false, is_canceled = false
  heading = "{if open.is_new { "New" } else { "Edit" }} {open.subject.noun}"
  ui.dialog("form", heading, width: :fixed(64), () => {
    for field in open.answers.keys() {
      ui.row(() => {
        ui.label(field.label, style: Style { bold: ui.has_focus(field.name) }, width: :fixed(10))
        if ui.text_input(field.name, edit open.answers[field], placeholder: field.hint) {
          is_submitted = true
        }
      })
    }

    ui.text(open.error, style: board.misfit)
    ui.label("Tab next field  Enter save  Esc cancel", style: board.muted)
    if ui.is_pressed(:escape) { is_canceled = true }
  })

  if is_canceled { app.form = none }
  if is_submitted and app.submit() is some(field) { ui.focus(field.name) }
}

fn stretch_dialog(edit app: App) {
  edit choice = app.choice else return
  (day, offers) = (app.day, choice.offers)
  var is_chosen = false, is_canceled = false
  heading = "Take “{day.agenda.items[app.selected].title}” to"
  ui.dialog("stretches", heading, width: :fixed(64), () => {
    choice.line = ui.list("offers", offers.size, choice.line, height: :fit, line => {
      Offer { stretch, outcome } = offers[line]
      Stretch { start, end, .. } = day.planned.stretches[stretch]
      ui.row(gap: 2, () => {
        ui.label(clock.range_text(start, end))
        ui.text(outcome_text(day.agenda.items, outcome), width: :fill)
      })
    })

    ui.label("↑↓ choose  Enter move  Esc cancel", style: board.muted)
    if is_typed('k') and choice.line > 0 { choice.line -= 1 }
    if is_typed('j') and choice.line < offers.size - 1 { choice.line += 1 }
    if ui.is_pressed(:enter) { is_chosen = true }
    if ui.is_pressed(:escape) { is_canceled = true }
  })

  if is_chosen { app.take_to(offers[choice.line].stretch) }
  if is_chosen or is_canceled { app.choice = none }
}

fn outcome_text(items: [Item], outcome: Outcome) -> Text {
  match outcome {
    :has_room(gets, others_lose) => "gets {gets} min, others lose {others_lose}"
    :displaces(gets, displaced) => {
      "gets {gets} min, no time for {displaced.map(at => items[at].title).join(", ")}"
    }
    :does_not_fit => "doesn't fit"
  }
}
