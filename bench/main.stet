// Times the package on five worn discs, each recorded and played a tenth of a second at a time.
// What came out goes to standard output, so that two builds can be compared. The times are logged.

import cli
import crc
import jukebox { AlbumRecorder, Audio, Counts, Player, Recorder, Spot }
import jukebox { Stretch, StretchPlayer, Track }
import ../share/timing { time_of }
import ../share/wear { Wear }

// Times the codec.
data Options {
  seconds: u32 = 4440,  // how long each disc lasts
  piece: Piece = 8820,  // how many samples are recorded in each call
  disc: Wear?,          // use only this disc
  checksums: Bool,      // print checksums of the disc, the samples and the marks
  album: Bool,          // record each disc as an album, and play that as one stretch
}

type Piece = u32 where it > 0

Options is cli.Cli { disc as "--disc" }

const samples_per_second = 88_200

// The others are only used if they're asked for.
const usual: [Wear; 5] = [:clean, :dusty, :scratched, :smudged, :gouged]

// Makes a sawtooth wave of about 440 Hz, which is cheap enough not to hide the codec's time.
simd fn synthesise(edit samples: [i16], position: Size) {
  var phase = i16.wrap(position) *% 327
  for edit sample in samples {
    sample = phase
    phase +%= 327
  }
}

type Checksums { disc: u32 = 0, samples: u32 = 0, marks: u32 = 0 }

fn Checksums.add(edit self, disc: [u8], audio: Audio) {
  var bytes = List<u8>()
  bytes.put_le16s(audio.samples, sample => u16.wrap(sample))
  @disc = crc.crc32(@disc, disc)
  @samples = crc.crc32(@samples, bytes)
  @marks = crc.crc32(@marks, audio.is_guessed.map(mark => u8(mark)))
}

fn in_ms(time: Duration) -> Text { (1000.0 * time.float_seconds()).to_fixed(2) }

fn Options.pieces(self) -> Int { Int(@seconds) * samples_per_second / @piece }

// One disc, on its way from a recorder to a player.
type Run {
  wear: Wear,
  options: Options,
  disc: List<u8> = [],
  audio: Audio = Audio.new(),
  offset: Size = 0,
  played: Int = 0,
  sums: Checksums = Checksums {},
  recording: Duration = 0s,
  damaging: Duration = 0s,
  playing: Duration = 0s,
}

// Takes a recorder and a player of either kind, each with its two methods, and returns the report.
fn Run.stream<R, P, Report, E>(
  edit self,
  take recorder: R,
  record: fn(edit R, [i16], edit List<u8>) fails E,
  finish_recording: fn(take R, edit List<u8>) fails E,
  take player: P,
  play: fn(edit P, [u8], edit Audio),
  finish_playing: fn(take P, edit Audio) -> Report,
) -> Report fails E {
  var samples = List.filled(@options.piece, i16(0))
  for piece in 0..@options.pieces() {
    synthesise(edit samples, piece * @options.piece)
    @recording += time_of(() => record(edit recorder, samples, edit @disc))
    @damaging += time_of(() => @wear.damage(edit @disc, @offset))
    @playing += time_of(() => play(edit player, @disc, edit @audio))
    if @options.checksums { @sums.add(@disc, @audio) }
    @offset += @disc.size
    @played += @audio.samples.size
    @disc.clear()
    @audio.clear()
  }

  finish_recording(recorder, edit @disc)
  @wear.damage(edit @disc, @offset)
  play(edit player, @disc, edit @audio)
  finish_playing(player, edit @audio)
}

fn Run.print(edit self, counts: Counts, guessed: Size, ending: Str, spots: [Spot]) {
  played = @played + @audio.samples.size
  Console.print("{@wear}: {played} samples, {counts}, guessed: {guessed}, {ending}")

  // As one text, a long list would take more memory than the codec does.
  for spot in spots { Console.print("  {spot}") }
  if @options.checksums {
    @sums.add(@disc, @audio)
    Console.print("  checksums {@sums.disc.hex(8)} {@sums.samples.hex(8)} {@sums.marks.hex(8)}")
  }

  (record, damage, play) = (in_ms(@recording), in_ms(@damaging), in_ms(@playing))
  Log.line("{@wear}: record {record} ms, damage {damage} ms, play {play} ms")
}

fn Run.plain(edit self) {
  report = @stream(
    Recorder.new(),
    Recorder.record,
    Recorder.finish,
    Player.new(),
    Player.play,
    Player.finish,
  )
  @print(report.counts, report.samples_guessed, "end found: {report.is_end_found}", report.spots)
}

// The lead-in is kept apart, so that the rest gets the same damage as the plain disc does.
fn Run.album(edit self) {
  var lead_in = List<u8>()
  tracks = [Track { title: "Sawtooth", length: @options.pieces() * @options.piece }]
  recorder = AlbumRecorder.new(tracks, edit lead_in)
  contents = jukebox.read_contents(lead_in) else panic("an undamaged album has contents")
  player = StretchPlayer.new(Stretch.of(contents, 0))
  report = @stream(
    recorder, AlbumRecorder.record, AlbumRecorder.finish, player, StretchPlayer.play,
    StretchPlayer.finish,
  )
  @print(report.counts, report.samples_guessed, "missing: {report.samples_missing}", report.spots)
}

fn main() -> u8 {
  options = cli.read<Options>("bench") catch e { return cli.report(e) }
  for wear in Wear.all {
    is_wanted = if options.disc is some(only) { only == wear } else { usual.has(wear) }
    if not is_wanted { continue }
    var run = Run { wear, options }
    if options.album { run.album() } else { run.plain() }
  }

  0
}
