// Reads a picture's legend. The scripts in test/ use this too, so it isn't a .tests file.
import timelines { Scale }

// Reads "3 columns = 10" from the start of the picture's last paragraph.
pub fn read_scale(picture: Str) -> Scale {
  legend = picture.split_text("\n\n").last() else panic("no legend")
  words = legend.replace(",", "").words().list()
  Scale {
    columns: words[0].to_int() else panic("no columns"),
    time: words[3].to_int() else panic("no time"),
  }
}

expect read_scale("time\n\n1,000 columns = 1001, ≈ compressed\n")
  == Scale { columns: 1000, time: 1001 }
