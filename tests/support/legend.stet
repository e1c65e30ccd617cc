// Reads a picture's legend. The scripts in test/ use this too, so it isn't a .tests file.
import timelines { Positive, Scale }

// Reads "3 columns = 10" from the start of the picture's last paragraph, if that's there.
pub fn read_scale(picture: Str) -> Scale? {
  legend = try picture.split_text("\n\n").last()
  [columns, _, "=", time, ..] = legend.replace(",", "").words().list() else return none
  Scale { columns: try Positive.of(try columns.to_int()), time: try Positive.of(try time.to_int()) }
}

expect read_scale("") is none

expect read_scale("time\n\n1,000 columns = 1001, ≈ compressed\n")
  == Scale { columns: 1000, time: 1001 }
