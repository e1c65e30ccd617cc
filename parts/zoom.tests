import ./scale { Span }

// Each moment has a time that takes four columns.
fn content_at(times: [u64]) -> Content {
  Content(List.filled_by(times.size, i => {
    Interval { span: Span { start: times[i], end: times.get(i + 1) }, time_room: 4 }
  }))
}

fn scale_for(times: [u64]) -> Scale {
  best_scale(content_at(times), Page { width: 70, idle_width: 24 })
}

test "evenly spaced moments get just the room that their labels need" {
  expect scale_for([0, 1, 2, 3]) == Scale { columns: 4, time: 1 }
  expect scale_for([0, 1000, 2000, 3000]) == Scale { columns: 1, time: 250 }
}

test "the busy stretches set the scale, and not an idle one or a stray pulse" {
  times: List<u64> = [0, 100, 300, 301, 401, 90_000, 90_100, 90_300]
  expect scale_for(times) == Scale { columns: 1, time: 25 }
}

test "a page without limits doesn't lead to an enormous picture" {
  endless = Page { width: Int.max_value(), idle_width: Int.max_value() }
  content = content_at([0, 1, 2, each(u64(1_000_000), u64.max_value())])
  panels = lay_out(content, best_scale(content, endless), endless)
  expect panels.size == 1 and panels[0].edges.all(edge => edge < 100)
}

expect scale_for([0]) == Scale { columns: 1, time: 1 }
