import ./track { Track }

// Draws moments 0, 1, 2 and so on, in six columns each.
fn drawn(values: [(Int, Value)], from: Int, to: Int, charset: Charset = :unicode) -> List<Text> {
  slots = List.filled_by(to - from + 1, n => {
    Slot { time: from + n, start: n * 6, end: n * 6 + 6, fit: :to_scale }
  })

  history = History(Track("", values).changes)
  Tier.all.map(tier => Pen { charset, start: 0, width: 30 }.draw(history, slots, tier).text)
}

test "a flag is a stepped line" {
  values: List<(Int, Value)> = [(0, :off), (1, :on), (2, :off), (3, :unknown), (4, :on)]
  expect drawn(values, 0, 4) == ["      ┌─────┐     │░░░░░┌─────", "──────┘     └─────┘░░░░░│     "]

  expect drawn(values, 0, 4, :ascii)
    == ["      +-----+     |?????+-----", "------+     +-----+?????|     "]
}

test "a state is a band, whose label may run past other tracks' moments" {
  values: List<(Int, Value)> = [(1, :state("a")), (2, :state("waiting")), (4, :unknown)]
  expect drawn(values, 0, 4)[1] == "░░░░░░╞ a ══╪ waiting ══╡░░░░░"
}

test "a band stays on the lower row of a track that's also a flag" {
  a = Value.state("a")
  values: List<(Int, Value)> = [
    (0, :on),
    (1, a),
    (2, :off),
    (3, a),
    (4, :unknown),
    (5, a),
    (6, :on),
  ]
  expect drawn(values, 0, 6)
    == ["──────┐     │     │     │░░░░░│     ┌─────", "      ╞ a ══╡─────╞ a ══╡░░░░░╞ a ══╡     "]
}

test "a flag's corners join its line, and not the shading" {
  values: List<(Int, Value)> = [(0, :on), (1, :unknown), (2, :off)]
  expect drawn(values, 0, 2) == ["──────┐░░░░░│     ", "      │░░░░░└─────"]
}

test "a later panel repeats the label, and has an edge only if the value changed there" {
  values: List<(Int, Value)> = [(0, :state("a")), (2, :state("b"))]
  expect drawn(values, 1, 1)[1] == "═ a ══"
  expect drawn(values, 2, 2)[1] == "╪ b ══"
}

test "a pulse that lasts no time is marked" {
  expect drawn([(0, :off), (1, :on), (1, :off)], 0, 1) == ["      ║     ", "──────║─────"]
  expect drawn([(0, :on), (0, :off)], 0, 0) == ["║     ", "║─────"]
}

test "a gap is marked on a trace, unless a label is in the way" {
  slots = [Slot { time: 0, start: 0, end: 7, fit: :compressed }]
  pen = Pen { charset: :unicode, start: 0, width: 30 }
  expect pen.draw(History(Track("", [(0, :state("ab"))]).changes), slots, :lower).text == "═ ab ≈═"
  expect pen.draw(History(Track("", [(0, :state("abc"))]).changes), slots, :lower).text == "═ abc ═"
}
