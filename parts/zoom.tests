import random
import ./content { Interval }
import ./layout { lay_out }

// Each moment has a time that takes four columns.
fn content_at(times: [u64]) -> Content {
  Content(List.filled_by(times.size, i => {
    Interval { span: Span { start: times[i], end: times.get(i + 1) }, time_room: 4 }
  }))
}

fn scale_for(times: [u64]) -> Scale {
  best_scale(content_at(times), Page { width: 70, idle_width: 24 })
}

test "evenly spaced moments get just the room that their labels need" {
  expect scale_for([0, 1, 2, 3]) == Scale { columns: 4, time: 1 }
  expect scale_for([0, 1000, 2000, 3000]) == Scale { columns: 1, time: 250 }
}

test "the busy stretches set the scale, and not an idle one or a stray pulse" {
  times: List<u64> = [0, 100, 300, 301, 401, 90_000, 90_100, 90_300]
  expect scale_for(times) == Scale { columns: 1, time: 25 }
}

test "a page without limits doesn't lead to an enormous picture" {
  endless = Page { width: Int.max_value(), idle_width: Int.max_value() }
  content = content_at([0, 1, 2, each(u64(1_000_000), u64.max_value())])
  panels = lay_out(content, best_scale(content, endless), endless)
  expect panels.size == 1 and panels[0].edges.all(edge => edge < 100)
}

expect scale_for([0]) == Scale { columns: 1, time: 1 }

// The model: what a scale costs for the whole picture, in columns and breaks.
fn whole_cost(content: Content, scale: Scale, page: Page) -> i128 {
  var total: i128 = 0
  for panel in lay_out(content, scale, page) {
    total += panel.edges[panel.edges.size - 1]
    for n in 1..panel.edges.size {
      true_width = content.intervals[panel.first + n - 1].span.true_width(scale) else continue
      if true_width != panel.edges[n] - panel.edges[n - 1] { total += 12 }
    }
  }

  total
}

// The cost of the scale that's chosen, and the least of any round scale up to 1 column to 1000.
fn chosen_and_least(content: Content, page: Page) -> (i128, i128) {
  scales = [1, 10, 100, 1000].flat_map(time => round_widths.map(columns => Scale { columns, time }))
  least = scales.map(scale => whole_cost(content, scale, page)).min() else panic("no scales")
  (whole_cost(content, best_scale(content, page), page), least)
}

// This many moments, where `gap` gives the time that follows the nth.
fn content_with(count: Size, gap: fn(Int) -> Int) -> Content {
  var times: List<u64> = [0]
  for n in 0..count - 1 { times.push(times[n] + u64(gap(n))) }
  content_at(times)
}

const usual = Page { width: 70, idle_width: 24 }

type Share = Int where 1 <= it <= 4

// A stretch of a picture, whose gaps repeat after `period` moments.
data Phase { share: Share, period: u8 }

// Every size of gap is there, and otherwise each phase has gaps of a size of its own.
fn content_in(phases: [Phase], count: Size, seed: u64) -> Content {
  var rng = random.new(seed), gaps: List<Int> = [1, 10, 100, 1000]
  for phase in phases {
    size = 10.pow(rng.below(4))
    cycle = List.filled_by(Int(phase.period) + 1, _ => size * (1 + rng.below(9)))
    length = count * phase.share / phases.sum(other => other.share)
    gaps.append(List.filled_by(length, n => cycle[n % cycle.size]))
  }

  content_with(count, n => gaps[n])
}

test "up to 10,000 moments, no round scale is better than the one that's chosen" (
  phases: [Phase; 3],
  seed: u64,
  count: u8,
) {
  (chosen, least) = chosen_and_least(content_in(phases, 5 + Int(count), seed), usual)
  expect chosen == least
}

test "at just 10,000 moments, no round scale is better than the one that's chosen" {
  phases = [Phase { share: 1, period: 200 }, Phase { share: 1, period: 250 }]
  (chosen, least) = chosen_and_least(content_in(phases, 10_000, each(1, 2, 3)), usual)
  expect chosen == least
}

test "beyond 10,000 moments, no round scale is better by a twentieth, wherever it's busy" (
  phases: [Phase; 3],
  seed: u64,
) {
  set_time_limit(120s)
  (chosen, least) = chosen_and_least(content_in(phases, 12_000, seed), usual)
  expect chosen * 20 <= least * 21
}

test "a long picture's scale suits most of it, and not a part that comes at regular times" {
  period = each(100, 400, 500, 1000, 50_000)
  offset = each(0, period / 2, period * 3 / 4)
  content = content_with(50_000, n => if 0 <= n % period - offset < period / 4 { 1 } else { 3 })
  expect best_scale(content, usual) == best_scale(content_with(8, n => [1, 3, 3, 3][n % 4]), usual)
}

test "one huge gap among many small ones doesn't lead to an enormous picture" {
  endless = Page { width: Int.max_value(), idle_width: Int.max_value() }
  place = each(0, 31_415, 49_998)
  content = content_with(50_000, n => if n == place { 1_000_000_000_000 } else { 1 })
  expect whole_cost(content, best_scale(content, endless), endless) < 20 * 50_000
}
