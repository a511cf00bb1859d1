// Times the package on five worn discs, each recorded and played a tenth of a second at a time.
// What came out goes to standard output, so that two builds can be compared. The times are logged.

import cli
import crc
import jukebox { AlbumRecorder, Audio, Counts, Player, Recorder, Spot }
import jukebox { Stretch, StretchPlayer, Track }
import jukebox/blemishes { Blemish, Kind }

// Times the codec.
data Options {
  seconds: u32 = 4440,  // how long each disc lasts
  piece: Piece = 8820,  // how many samples are recorded in each call
  disc: Condition?,     // use only this disc
  checksums: Bool,      // print checksums of the disc, the samples and the marks
  album: Bool,          // record each disc as an album, and play that as one stretch
}

type Piece = u32 where it > 0

Options is cli.Cli { disc as "--disc" }

const samples_per_second = 88_200
const turn_size = 60_000

// The last three are unusual, and are only used if they're asked for. A spotted disc has a new
// rough spot about as often as a disc can.
table Condition | kind: Kind     | size: Size | period: Size | is_usual: Bool {
  clean         | :scratch       | 0          | turn_size    | true
  dusty         | :dust(1000)    | turn_size  | turn_size    | true
  scratched     | :scratch       | 1900       | turn_size    | true
  smudged       | :thumbprint(4) | 20_000     | turn_size    | true
  gouged        | :scratch       | 6000       | turn_size    | true
  filthy        | :dust(25)      | turn_size  | turn_size    | false
  ruined        | :scratch       | turn_size  | turn_size    | false
  spotted       | :scratch       | 3000       | 250_000      | false
}

fn Condition.damage(self, edit piece: [u8], offset: Size) {
  for n in offset / @period..=(offset + piece.size) / @period {
    start = (n + 1) * @period - @size
    Blemish { kind: @kind, start, size: @size }.apply(edit piece, offset)
  }
}

// Makes a sawtooth wave of about 440 Hz, which is cheap enough not to hide the codec's time.
simd fn synthesise(edit samples: [i16], position: Size) {
  var phase = i16.wrap(position) *% 327
  for edit sample in samples {
    sample = phase
    phase +%= 327
  }
}

type Checksums { disc: u32 = 0, samples: u32 = 0, marks: u32 = 0 }

fn Checksums.add(edit self, disc: [u8], audio: Audio) {
  var bytes = List<u8>()
  bytes.put_le16s(audio.samples, sample => u16.wrap(sample))
  @disc = crc.crc32(@disc, disc)
  @samples = crc.crc32(@samples, bytes)
  @marks = crc.crc32(@marks, audio.is_guessed.map(mark => u8(mark)))
}

fn time_of<E>(work: fn() fails E) -> Duration fails E {
  start = Clock.monotonic()
  work()
  Clock.monotonic() - start
}

fn in_ms(time: Duration) -> Text { (1000.0 * time.float_seconds()).to_fixed(2) }

fn Options.pieces(self) -> Int { Int(@seconds) * samples_per_second / @piece }

// One disc, on its way from a recorder to a player.
type Run {
  condition: Condition,
  options: Options,
  disc: List<u8> = [],
  audio: Audio = Audio.new(),
  offset: Size = 0,
  played: Int = 0,
  sums: Checksums = Checksums {},
  recording: Duration = 0s,
  damaging: Duration = 0s,
  playing: Duration = 0s,
}

fn Run.stream<E>(edit self, record: fn([i16], edit List<u8>) fails E, play: fn([u8], edit Audio))
    fails E {
  var samples = List.filled(@options.piece, i16(0))
  for piece in 0..@options.pieces() {
    synthesise(edit samples, piece * @options.piece)
    @recording += time_of(() => record(samples, edit @disc))
    @damaging += time_of(() => @condition.damage(edit @disc, @offset))
    @playing += time_of(() => play(@disc, edit @audio))
    if @options.checksums { @sums.add(@disc, @audio) }
    @offset += @disc.size
    @played += @audio.samples.size
    @disc.clear()
    @audio.clear()
  }
}

fn Run.print(edit self, counts: Counts, guessed: Size, ending: Str, spots: [Spot]) {
  played = @played + @audio.samples.size
  Console.print("{@condition}: {played} samples, {counts}, guessed: {guessed}, {ending}")

  // As one text, a long list would take more memory than the codec does.
  for spot in spots { Console.print("  {spot}") }
  if @options.checksums {
    @sums.add(@disc, @audio)
    Console.print("  checksums {@sums.disc.hex(8)} {@sums.samples.hex(8)} {@sums.marks.hex(8)}")
  }

  (record, damage, play) = (in_ms(@recording), in_ms(@damaging), in_ms(@playing))
  Log.line("{@condition}: record {record} ms, damage {damage} ms, play {play} ms")
}

fn Run.plain(edit self) {
  var recorder = Recorder.new(), player = Player.new()
  @stream(
    (samples, edit disc) => recorder.record(samples, edit disc),
    (disc, edit audio) => player.play(disc, edit audio),
  )

  recorder.finish(edit @disc)
  @condition.damage(edit @disc, @offset)
  player.play(@disc, edit @audio)
  report = player.finish(edit @audio)
  @print(report.counts, report.samples_guessed, "end found: {report.is_end_found}", report.spots)
}

// The lead-in is kept apart, so that the rest gets the same damage as the plain disc does.
fn Run.album(edit self) {
  var lead_in = List<u8>()
  tracks = [Track { title: "Sawtooth", length: @options.pieces() * @options.piece }]
  var recorder = AlbumRecorder.new(tracks, edit lead_in)
  contents = jukebox.read_contents(lead_in) else panic("an undamaged album has contents")
  var player = StretchPlayer.new(Stretch.of(contents, 0))
  @stream(
    (samples, edit disc) => recorder.record(samples, edit disc),
    (disc, edit audio) => player.play(disc, edit audio),
  )

  recorder.finish(edit @disc)
  @condition.damage(edit @disc, @offset)
  player.play(@disc, edit @audio)
  report = player.finish(edit @audio)
  @print(report.counts, report.samples_guessed, "missing: {report.samples_missing}", report.spots)
}

fn main() -> u8 {
  options = cli.read<Options>("bench") catch e { return cli.report(e) }
  for condition in Condition.all {
    is_wanted = if options.disc is some(only) { only == condition } else { condition.is_usual }
    if not is_wanted { continue }
    var run = Run { condition, options }
    if options.album { run.album() } else { run.plain() }
  }

  0
}
