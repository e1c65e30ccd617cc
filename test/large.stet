// Draws a quarter of a million changes, and checks that each has its tick and that every line fits.
import timelines { Track }
import unicode

const change_count = 250_000

fn main() -> u8 {
  var tracks = List.filled_by(8, n => Track("track {n}")), time = 0
  for n in 0..change_count {
    time += [1, 3, 40, 7, 90_000][n % 5]
    tracks[n % 8].record(
      time,
      if n % 2 == 0 { :state("s{n % 100}") } else if n % 16 < 8 { :on } else { :off },
    )
  }

  picture = timelines.draw(tracks)
  ticks = picture.count("┬")
  widest = picture.lines().map(line => unicode.display_width(line)).max() else 0
  Console.print("{ticks} ticks, and at most {widest} columns")
  if ticks == change_count and widest <= 80 { 0 } else { 1 }
}
