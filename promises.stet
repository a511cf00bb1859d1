// The spec's promises, for the real Recorder and Player, from one end to the other. Nothing calls
// these functions. They're here to be proved, for all samples, discs and sizes of piece.

part album_promises, proofs/promises

import ./album_recorder { AlbumRecorder, album_of }
import ./code { is_codeword }
import ./contents { Contents, RecordError, Track, is_allowed, table_for, total_length }
import ./decoding { Fate, block_fate, blocks_in, erasures_of, frame_at, frame_fate, gathered }
import ./decoding { mended_frame }
import ./disc_kind
import ./jukebox { Audio, Counts, Player, Recorder, Report, StretchPlayer, StretchReport }
import ./layout { delay, spread }
import ./lead_in
import ./lead_in_reading
import ./playback { decoded, end_mark_at, guesses, known_at, ready, sound, whole }
import ./proofs/bit_sets { set_where }
import ./proofs/polynomials { at }
import ./recording { block_bytes, disc_of, disc_so_far, max_samples, with_ending }
import ./stretch { Stretch, StretchError }

// An undamaged disc gives back exactly what was recorded, however either stream is divided.
pub fn round_trip(samples: [i16], record_sizes: [Size], play_sizes: [Size]) -> Played {
  claim result.samples == samples and not result.is_guessed.has(true) and result.report.is_intact()

  // And the report finds nothing wrong with it.
  claim result.report.counts == Counts { frames: layout.disc_size(samples.size) / 64 }

  disc = record_in_pieces(samples, record_sizes)
  proof clean_disc_plays_exactly(samples)
  play_in_pieces(disc, play_sizes)
}

pub fn record_in_pieces(samples: [i16], sizes: [Size]) -> List<u8> {
  claim result == disc_of(samples)

  var disc = List<u8>(), writer = Recorder.new(), start: Size = 0
  for size in sizes {
    // What has been written depends only on the samples so far.
    invariant start <= samples.size and writer.given == samples[..start]
    invariant disc == disc_so_far(writer.given)

    end = start + min(size, samples.size - start)
    writer.record(samples[start..end], edit disc)
    start = end
  }

  writer.record(samples[start..], edit disc)
  prove writer.given == samples
  writer.finish(edit disc)
  disc
}

pub data Played { samples: List<i16>, is_guessed: List<Bool>, report: Report }

// Any disc, however damaged, plays the same however it's divided.
pub fn division_makes_no_difference(disc: [u8], sizes: [Size]) -> Bool {
  claim result

  (audio, report) = jukebox.play(disc)
  played = play_in_pieces(disc, sizes)
  played.samples == audio.samples
    and played.is_guessed == audio.is_guessed
    and played.report == report
}

// Empties its buffer after each piece, as a caller with fixed memory does.
pub fn play_in_pieces(disc: [u8], sizes: [Size]) -> Played {
  spec signal = whole(disc)
  claim result.samples == sound(signal, 0, signal.size)
  claim result.is_guessed == guesses(signal, 0, signal.size) and result.report.is_for(disc)

  var samples = List<i16>(), is_guessed = List<Bool>()
  var reader = Player.new(), piece = Audio.new(), start: Size = 0
  for size in sizes.list() + [disc.size] {
    invariant start <= disc.size and reader.given == disc[..start] and piece.samples.is_empty()
    invariant samples == sound(signal, 0, ready(reader.given))
    invariant is_guessed == guesses(signal, 0, ready(reader.given))

    spec from = ready(reader.given)
    end = start + min(size, disc.size - start)
    reader.play(disc[start..end], edit piece)
    proof playback.later_bytes_change_nothing(reader.given, disc, from)
    samples.extend(piece.samples)
    is_guessed.extend(piece.is_guessed)
    piece.clear()
    start = end
  }

  prove reader.given == disc
  report = reader.finish(edit piece)
  Played { samples: samples + piece.samples, is_guessed: is_guessed + piece.is_guessed, report }
}

// Playback lags by 223 to 286 frames. The other claims count from `spread`, so they'd all follow a
// change to it. This one writes its numbers out, and wouldn't.
pub proof fn lag_is_223_to_286_frames(disc: [u8]) {
  claim spread == 220
  claim 24 * max(disc.size / 64 - 286, 0) <= ready(disc) <= 24 * max(disc.size / 64 - 223, 0)
}

// A report calls a disc intact just if its end was found and no sample is marked.
pub proof fn intact_means_no_guesses(disc: [u8], report: Report) {
  require report.is_for(disc)

  spec signal = whole(disc)
  claim report.is_intact()
    == (report.is_end_found and not guesses(signal, 0, signal.size).has(true))
}

// The disc's last block isn't a good end mark, but one of the 63 before it is.
pub spec fn ends_early(disc: [u8]) -> Bool {
  last = blocks_in(disc) - 1
  end_mark_at(decoded(disc), last) is none
    and not playback.has_no_end_mark(decoded(disc), last - 63, last)
}

// A good sample is played as it is, if the disc is too long for the recording to have ended before
// it. That holds whatever became of the end mark, but one that's early may have 63 frames after it.
pub proof fn good_sample_is_kept(disc: [u8], i: Size) {
  require layout.disc_size(i) + (if ends_early(disc) { 4096 } else { 64 }) <= disc.size

  spec signal = whole(disc)
  claim i < signal.size
  claim if known_at(decoded(disc), i) is some(sample) {
    sound(signal, 0, signal.size)[i] == sample and not guesses(signal, 0, signal.size)[i]
  }
}

// `stored` is the disc, and then up to 4,095 bytes that may hold anything.
pub spec fn is_stored_as(disc: [u8], stored: [u8]) -> Bool {
  decoding.starts(disc, stored) and stored.size <= disc.size + 4095
}

// An undamaged disc plays exactly, whatever its audio looks like and whatever those bytes hold.
pub proof fn stored_disc_plays_exactly(samples: [i16], stored: [u8]) {
  require samples.size <= max_samples, is_stored_as(disc_of(samples), stored)
  claim plays_exactly(stored, samples)

  (disc, mark) = (disc_of(samples), samples.size.ceil_div(24))
  clean_disc_plays_exactly(samples)
  prove end_mark_at(decoded(disc), mark) is not none
  prove every block in mark + 1..mark + 64 { end_mark_at(decoded(stored), block) is none } by {
    run_out_block_is_no_end_mark(samples, stored, block)
  }

  extra_bytes_change_nothing(disc, stored)
}

// However damaged a disc is, if its end mark is good then those bytes change no sample and no mark,
// unless they decode to a later good end mark.
pub proof fn extra_bytes_change_nothing(disc: [u8], stored: [u8]) {
  spec mark = blocks_in(disc) - 1

  require disc.size % 64 == 0, is_stored_as(disc, stored)
  require end_mark_at(decoded(disc), mark) is not none
  require playback.has_no_end_mark(decoded(stored), mark + 1, mark + 64)

  claim whole(stored) == whole(disc)
  claim playback.recorded_length(decoded(disc)) is not none
    and playback.recorded_length(decoded(stored)) is not none

  playback.decoded_stands(disc, stored)
  playback.end_marks_stand(disc, stored)
  prove playback.end_of(decoded(disc), decoded(disc).size / 24) == mark
  prove playback.end_of(decoded(stored), decoded(stored).size / 24) == mark
}

// A disc plays exactly if no frame has more than four wrong bytes.
pub proof fn dust_is_repaired(samples: [i16], disc: [u8]) {
  require samples.size <= max_samples, disc.size == disc_of(samples).size
  require every time in 0..disc.size / 64 {
    code.error_count(frame_at(disc, time), frame_at(disc_of(samples), time), 0) <= 4
  }

  claim plays_exactly(disc, samples)

  prove every time in 0..disc.size / 64 { is_right(disc, samples, time) } by {
    frame_is_recorded(samples, time)
    code.only_one_repair(frame_at(disc, time), frame_at(disc_of(samples), time), 0, 4)
  }

  prove every block in 0..blocks_in(disc) { is_restored(disc, samples, block) } by {
    right_frames_give_a_sound_word(disc, samples, block)
  }

  restored_disc_plays_exactly(disc, samples)
}

// The disc is the recording, apart from `size` bytes from `start` on, which may hold anything.
pub spec fn is_scratched(disc: [u8], samples: [i16], start: Int, size: Int) -> Bool {
  samples.size <= max_samples
    and disc.size == disc_of(samples).size
    and every i in 0..disc.size { start <= i < start + size or disc[i] == disc_of(samples)[i] }
}

// A scratch of up to 961 bytes is repaired, even if it's made to fool the inner decoder.
pub proof fn short_scratch_is_repaired(samples: [i16], disc: [u8], start: Int) {
  require is_scratched(disc, samples, start, 961)
  claim plays_exactly(disc, samples)

  other_frames_are_untouched(disc, samples, start, 961, 4)
  prove every block in 0..blocks_in(disc) { is_restored(disc, samples, block) } by {
    few_lanes_are_restored(disc, samples, block, start.floor_div(64), 4)
  }

  restored_disc_plays_exactly(disc, samples)
}

// So is one of up to 1,985 bytes, unless the inner decoder trusts a wrong frame.
pub proof fn long_scratch_is_repaired(samples: [i16], disc: [u8], start: Int) {
  require is_scratched(disc, samples, start, 1985), is_never_fooled(disc, samples)
  claim plays_exactly(disc, samples)

  other_frames_are_untouched(disc, samples, start, 1985, 8)
  prove every block in 0..blocks_in(disc) { is_restored(disc, samples, block) } by {
    few_lanes_are_restored(disc, samples, block, start.floor_div(64), 8)
  }

  restored_disc_plays_exactly(disc, samples)
}

// However heavy the damage, each sample is right or is marked, unless a decoder is fooled. Any
// that's added is marked. None is lost, unless the end mark is lost and the audio imitates one near
// it.
pub proof fn wrong_samples_are_marked(samples: [i16], disc: [u8]) {
  require samples.size <= max_samples, disc.size == disc_of(samples).size
  require is_never_fooled(disc, samples), is_outer_never_fooled(disc, samples)

  spec signal = whole(disc)
  claim signal.size < samples.size + 24
  claim samples.size <= signal.size or ends_early(disc) and imitates_an_end_mark(samples)
  claim every i in 0..signal.size {
    guesses(signal, 0, signal.size)[i]
      or i < samples.size and sound(signal, 0, signal.size)[i] == samples[i]
  }

  prove every i in 0..decoded(disc).size {
    decoded(disc)[i] is none or decoded(disc)[i] == some(with_ending(samples)[i])
  } by {
    sample_is_right_or_suspect(disc, samples, i / 24, i % 24)
  }

  ending_adds_only_guesses(decoded(disc), samples)
}

// One of the last 63 blocks of audio is what the end mark of a shorter recording would be.
pub spec fn imitates_an_end_mark(samples: [i16]) -> Bool {
  require samples.size <= max_samples

  blocks = samples.size.ceil_div(24)
  any block in max(blocks - 63, 0)..blocks { is_imitation(samples, block) }
}

pub spec fn is_imitation(samples: [i16], block: Int) -> Bool {
  require samples.size <= max_samples, 0 <= block < samples.size.ceil_div(24)

  layout.read_end_mark(with_ending(samples)[24 * block..24 * block + 24]) is some(length)
    and 24 * block - 24 < length <= 24 * block
}

// Behind an inner decoder that isn't fooled, the outer one only can be where it has too many
// erasures to fill in, and looks for three errors instead.
pub spec fn is_outer_never_fooled(disc: [u8], samples: [i16]) -> Bool {
  require samples.size <= max_samples

  every block in 0..blocks_in(disc) {
    (word, erasures) = (gathered(disc, block), erasures_of(disc, block))
    erasures.count_ones() <= 8
      or block_fate(word, erasures) == :failed
      or decoding.mended_block(word, erasures) == outer_word(samples, block)
  }
}

pub spec fn is_never_fooled(disc: [u8], samples: [i16]) -> Bool {
  require samples.size <= max_samples

  every time in 0..disc.size / 64 {
    frame_fate(frame_at(disc, time)) == :failed
      or mended_frame(frame_at(disc, time)) == frame_at(disc_of(samples), time)
  }
}

// What `jukebox.play` gives for this disc is these samples, with none guessed and the end found.
pub spec fn plays_exactly(disc: [u8], samples: [i16]) -> Bool {
  signal = whole(disc)
  sound(signal, 0, signal.size) == samples
    and not guesses(signal, 0, signal.size).has(true)
    and playback.guess_count(signal, 0, signal.size) == 0
    and playback.recorded_length(decoded(disc)) is not none
}
