import ./samples { morning }

test "the screen shows the meeting and its hours" {
  var app = App(morning([])), session = ui.Session.new((40, 10))
  frame = session.render((edit provider) => with ui.View = edit provider { show(edit app) })
  expect frame.text().contains("Morning  09:00–12:00")
}
