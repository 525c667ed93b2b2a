fn reading_with_flow(flow: Str) -> Reading {
  reply = web.reply(200, "\{\"pressure\": 12.5, \"age_seconds\": 0, \"flow\": {flow}}")
  with Http = web.FakeHttp { replies: [reply] } {
    Gateway { api: web.Client { site: web.site("https://gateway.example") } }.read_gauge("hill")
  }
}

test "a pressure gets through, whatever JSON the flow is" (
  flow: json.Tree,
  digits: Int,
  exponent: i16,
) {
  // A generated Tree is never an object or a number.
  reading = reading_with_flow(each(flow.json(), "\{\"value\": {flow.json()}}"))
  expect reading.pressure == 12.5 and reading.flow is none
  expect reading_with_flow("{digits}e{exponent}").pressure == 12.5
}

test "a flow is rounded, or left out if it makes no sense" {
  expect reading_with_flow("4.126").flow == 4.13
  expect reading_with_flow(each("1e7", "-1e30", "1e999", `""`)).flow is none
}
