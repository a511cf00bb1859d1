// Streams a synthesised tune through discs in several conditions, and compares what the player
// gives back with what was recorded. Only a tenth of a second is in memory at a time.

import cli
import jukebox { Audio, Player, Recorder, Report }
import unicode
import ../share/timing { time_of }
import ../share/wear { Wear }
import ./tune { samples_per_second }

// Plays a tune from scratched discs.
data Options {
  seconds: Seconds = 180,  // how long the tune lasts
  disc: Condition?,        // play only this disc
}

type Seconds = Size where it <= Int.max_value() / samples_per_second / 1024

Options is cli.Cli { disc as "--disc" }

// The demo's discs, by the names that it shows.
table Condition | wear: Wear {
  mint          | :clean
  dusty         | :dusty
  scratched     | :scratched
  smudged       | :smudged
  gouged        | :gouged
  ruined        | :ruined
}

// Compares the samples with the tune, which a real player couldn't do.
type Comparison { samples: Size = 0, wrong_but_unmarked: Size = 0, worst_guess: Int = 0 }

fn Comparison.add(edit self, audio: Audio) {
  for i, sample in audio.samples {
    error = (Int(sample) - tune.sample(@samples + i)).abs()
    if audio.is_guessed[i] {
      @worst_guess = max(@worst_guess, error)
    } else if error != 0 {
      @wrong_but_unmarked += 1
    }
  }

  @samples += audio.samples.size
}

type Trial { report: Report, comparison: Comparison, recording: Duration, playing: Duration }

fn run_trial(condition: Condition, seconds: Seconds) -> Trial {
  var recorder = Recorder.new(), player = Player.new()
  var disc = List<u8>(), offset: Size = 0, audio = Audio.new()
  var comparison = Comparison {}, recording = 0s, playing = 0s
  piece_size = samples_per_second / 10
  for piece in 0..10 * seconds {
    samples = List.filled_by(piece_size, i => tune.sample(piece * piece_size + i))
    recording += time_of(() => recorder.record(samples, edit disc))
    condition.wear.damage(edit disc, offset)
    playing += time_of(() => player.play(disc, edit audio))
    comparison.add(audio)
    offset += disc.size
    disc.clear()
    audio.clear()
  }

  recorder.finish(edit disc)
  condition.wear.damage(edit disc, offset)
  player.play(disc, edit audio)
  report = player.finish(edit audio)
  comparison.add(audio)
  Trial { report, comparison, recording, playing }
}

fn Trial.row(self, condition: Condition) -> List<Text> {
  counts = @report.counts
  numbers = [
    @comparison.samples,
    counts.frames_repaired,
    counts.frames_distrusted,
    counts.blocks_repaired,
    counts.blocks_failed,
    @report.samples_guessed,
    @comparison.worst_guess,
    @comparison.wrong_but_unmarked,
    @recording.ms(),
    @playing.ms(),
  ]

  var row: List<Text> = [condition.name]
  row + numbers.map(n => n.with_commas())
}

fn main() -> u8 {
  options = cli.read<Options>("demo") catch e { return cli.report(e) }
  var rows = [
    "|samples|frames|frames|blocks|blocks|samples|worst|wrong but|record|play",
    "disc|played|repaired|distrusted|repaired|failed|guessed|guess|unmarked|ms|ms",
  ].map(heading => heading.split('|').map(word => "{word}"))

  for condition in Condition.all {
    if options.disc is some(only) and only != condition { continue }
    rows.push(run_trial(condition, options.seconds).row(condition))
  }

  alignments = List.filled_by(rows[0].size, i => if i == 0 { unicode.Align.left } else { :right })
  Console.print(unicode.format_table(rows, alignments).trim_end())
  0
}
