// Values that several files' tests draw.
import timelines { Scale, Track }

pub const one_to_one = Scale { columns: 1, time: 1 }

// Ten minutes in ms, of a heartbeat with a brief pulse each second, and a database that fails over.
pub fn heartbeat_and_db() -> List<Track> {
  var heartbeat = Track("heartbeat")
  for time in 0..600_000 by 1000 {
    heartbeat.record(time, :on)
    heartbeat.record(time + 5, :off)
  }

  db = Track("db", [(0, :state("up")), (431_200, :state("failover")), (433_900, :state("up"))])
  [heartbeat, db]
}
