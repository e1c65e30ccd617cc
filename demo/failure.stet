// A program that uses events and a focus. It shows the second in which a ten-minute test failed.
import timelines { Event, Focus, Options, Track }

fn main() {
  var heartbeat = Track("heartbeat")
  for time in 0..600_000 by 1000 {
    heartbeat.record(time, :on)
    heartbeat.record(time + 5, :off)
  }

  db = Track("db", [(0, :state("up")), (431_200, :state("failover")), (433_900, :state("up"))])
  options = Options {
    unit: "ms",
    events: [Event(431_100, "request sent"), Event(431_250, "request timed out")],
    focus: Focus { before: 500, after: 500 },
  }

  Console.print(timelines.draw([heartbeat, db], options))
}
