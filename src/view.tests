// A Session runs the view with no terminal.

test "the invoice is listed, and Down moves through it" {
  var app = App { lines: invoice.parse("destination,rate\nUK,0.010\nFrance,0.02\n") }
  var session = ui.Session.new((40, 10))
  session.send_keys("\x1b[B")
  frame = session.render((edit provider) => with ui.View = edit provider { show(edit app) })
  expect frame.text().contains("UK")
  expect ui.highlighted_text(frame).words().list() == ["France", "0.02"]
}
