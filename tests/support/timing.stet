// Times pictures, for the scripts in test/.
import timelines { Options, Track }

// Only slowness can be the machine's fault, so anything else that's amiss is `wrong`.
pub type Outcome = prompt | slow | wrong

pub fn against_limit<T: Ordered>(time: T, limit: T) -> Outcome {
  if time <= limit { :prompt } else { :slow }
}

// The machine may be busy for a moment, so something is only called slow after three tries.
pub fn passes_in_three_tries(attempt: fn() -> Outcome) -> Bool {
  for _ in 0..3 {
    match attempt() {
      :prompt => return true
      :wrong => return false
      :slow => {}
    }
  }

  false
}

pub fn timed(tracks: [Track], options: Options) -> (Text, Duration) {
  start = Clock.monotonic()
  picture = timelines.draw(tracks, options)
  if picture.is_empty() { panic("nothing was drawn") }
  (picture, Clock.monotonic() - start)
}

pub fn time_to_draw(tracks: [Track], options: Options) -> Duration { timed(tracks, options).1 }
