// Makes tracks and events from values that a test can generate.
import random
import timelines { Event, Track, Value }

// Times cluster, so that ties, bursts and long gaps all turn up.
pub table Era | start: Int {
  dawn        | -0x7fff_ffff_ffff_ffff - 1
  before      | -40
  zero        | 0
  soon        | 30
  later       | 5000
  dusk        | 0x7fff_ffff_ffff_ffff - 15
}

pub table Choice | label: Str {
  off            | ""
  on             | ""
  unknown        | ""
  short          | "a"
  plain          | "waiting"
  wide           | "接続中"
  long           | "a label so long that it takes up most of a panel, or more"
}

pub type TrackNumber = Int where 0 <= it <= 2
pub type Offset = Int where 0 <= it <= 15
pub type Few = Int where 1 <= it <= 4
pub type Small = Int where 1 <= it <= 30
pub type NameSize = Int where 2 <= it <= 150
pub type PageWidth = Int where 40 <= it <= 100
pub data Record { track: TrackNumber, era: Era, offset: Offset, choice: Choice }
pub data Probe { era: Era, offset: Offset, choice: Choice }

// From no time at all to more than there is.
pub table Distance | time: Int {
  nothing          | 0
  tiny             | 1
  near             | 4
  far              | 33
  distant          | 4990
  endless          | 0x7fff_ffff_ffff_ffff
}

pub fn events_of(probes: [Probe]) -> List<Event> {
  probes.map(probe => Event(probe.era.start + probe.offset, probe.choice.label))
}

pub fn tracks_of(records: [Record], name_sizes: [NameSize; 3] = [2, 2, 2]) -> List<Track> {
  words = " with a name of many words".repeat(6)
  var tracks = List.filled_by(3, n => Track("t{n}{words}".first_bytes(name_sizes[n]).trim()))
  for record in records {
    value: Value = match record.choice {
      :off => :off
      :on => :on
      :unknown => :unknown
      else => :state(record.choice.label)
    }

    tracks[record.track].record(record.era.start + record.offset, value)
  }

  tracks
}

pub fn busy_records(edit rng: random.Rng, count: Int) -> List<Record> {
  var records = List<Record>()
  for _ in 0..count {
    era = Era.all[1 + rng.below(4)]
    choice = Choice.all[rng.below(Choice.all.size)]
    records.push(Record { track: rng.below(3), era, offset: rng.below(16), choice })
  }

  records
}
