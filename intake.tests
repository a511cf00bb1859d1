import ./helpers { ramp }
import ./plain

test "the first batch is short, the others are full, and part of a frame is held" {
  bytes = plain.record(ramp(2400))
  disc: Disc = proof_only(bytes)
  var intake = Intake.new(), samples = [i16(0); 1536], marks: [Marks; 64] = [0; 64]
  intake.hold(bytes[..10], disc)

  var rest = bytes[10..64 * 131 + 5], batches = List<Taken>()
  while intake.frames_in(rest) > 0 {
    taken = intake.decode(rest, edit samples, edit marks, disc)
    batches.push(taken)
    rest = rest[taken.bytes..]
  }

  intake.hold(rest, disc)
  full = Taken { frames: 64, bytes: 4096 }
  expect batches == [Taken { frames: 3, bytes: 182 }, full, full]
  expect intake.size() == 64 * 131 + 5 and intake.counts() == Counts { frames: 131 }
}
