// A Session runs the view with no terminal.
import ./rules { Table }

test "the screen shows the table and the keys" {
  var app = App.new(Table {}), session = ui.Session.new((40, 10))
  frame = session.render((edit provider) => with ui.View = edit provider { show(edit app) })
  expect frame.text().contains("0 rows") and frame.text().contains("quit")
}
