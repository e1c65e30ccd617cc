// A program that uses the package. It shows how an upload went when its network dropped out.
import timelines { Options, Track }

fn main() {
  online = Track("online", [(0, :off), (20, :on), (9000, :off), (9001, :on), (9060, :unknown)])

  // A track can also be recorded as things happen.
  var upload = Track("upload")
  upload.record(0, :state("idle"))
  upload.record(20, :state("sending"))
  upload.record(9000, :state("failed"))
  upload.record(9000, :state("retrying"))
  upload.record(9030, :state("sending"))
  upload.record(9100, :state("stalled"))

  Console.print(timelines.draw([online, upload], Options { unit: "ms" }))
}
