// The promises about albums, for the real AlbumRecorder and StretchPlayer.

part of promises

// An undamaged album gives back exactly the tracks and the samples, however either stream is
// divided. This plays from `skip` samples into one track to the end of another.
pub fn album_round_trip(
  tracks: [Track],
  samples: [i16],
  track: Size,
  skip: Size,
  last_track: Size,
  record_sizes: [Size],
  play_sizes: [Size],
) -> (Contents, PlayedStretch) fails RecordError | StretchError | NoContents {
  claim succeeds
    == (is_allowed(tracks)
      and samples.size == total_length(tracks)
      and track <= last_track < tracks.size
      and skip <= tracks[track].length
      and skip % 2 == 0)
  claim if succeeds {
    (listed, played) = result
    listed.tracks == tracks
      and played.samples
        == samples[total_length(tracks[..track]) + skip..total_length(tracks[..last_track + 1])]
      and not played.is_guessed.has(true)
      and played.report.is_intact()
  }

  album = record_album_in_pieces(tracks, samples, record_sizes)
  proof lead_in_reading.undamaged_counts_as_scratched(album, table_for(tracks))
  listed = contents_survive(album, proof_only(tracks), proof_only(0)) else fail NoContents {}
  chosen = Stretch.of(listed, track, skip, last_track)
  proof clean_disc_plays_exactly(samples)
  proof repaired_album_plays_exactly(album, samples, chosen)
  (listed, play_stretch_in_pieces(album, chosen, play_sizes))
}

pub data NoContents {}

pub fn record_album_in_pieces(tracks: [Track], samples: [i16], sizes: [Size]) -> List<u8>
    fails RecordError {
  claim succeeds == (is_allowed(tracks) and samples.size == total_length(tracks))
  claim if succeeds { result == album_of(tracks, samples) }

  var album = List<u8>(), start: Size = 0
  var writer = AlbumRecorder.new(tracks, edit album)
  for size in sizes {
    invariant start <= samples.size and writer.given() == samples[..start]
    invariant writer.samples_left == total_length(tracks) - start
    invariant album == lead_in.bytes_for(table_for(tracks)) + disc_so_far(writer.given())

    end = start + min(size, samples.size - start)
    writer.record(samples[start..end], edit album)
    start = end
  }

  writer.record(samples[start..], edit album)
  writer.finish(edit album)
  album
}

// The contents survive any one scratch of up to 20,000 bytes, whatever it holds, together with up
// to three wrong bytes in each other frame.
pub fn contents_survive(
  album: [u8],
  tracks: ProofOnly<List<Track>>,
  start: ProofOnly<Int>,
) -> Contents? {
  proved require is_allowed(tracks)
    and lead_in_reading.is_scratched(album, table_for(tracks), start)
  claim result is some(listed) and listed.tracks == tracks

  proof lead_in_reading.table_survives(album, table_for(tracks), start)
  jukebox.read_contents(album)
}

// They also survive up to 13 wrong bytes among the three copies of each piece of the list, if no
// more than 314 frames have four or more.
pub fn contents_survive_dust(album: [u8], tracks: ProofOnly<List<Track>>) -> Contents? {
  proved require is_allowed(tracks) and lead_in_reading.is_dusty(album, table_for(tracks))
  claim result is some(listed) and listed.tracks == tracks
    or lead_in_reading.is_collision(lead_in_reading.voted_table(album), table_for(tracks))

  jukebox.read_contents(album)
}

// An undamaged plain disc isn't taken for an album, whatever its audio and however little of it
// there is to go by. So by `contents_make_an_album`, it has no contents.
pub fn plain_disc_is_no_album(samples: [i16], size: Size) -> Bool {
  claim result

  whole_disc = jukebox.record(samples)
  disc = whole_disc[..min(size, whole_disc.size)]
  proof {
    end = min(disc.size / 64, 1024)
    prove every time in 0..end { is_codeword(frame_at(disc, time)) } by {
      frame_is_recorded(samples, time)
    }

    prove every table: List<u8> { not lead_in_reading.fits(disc, table) } by {
      lead_in_reading.sound_frames_are_far(disc, table, end)
    }

    disc_kind.sound_frames_are_not_outnumbered(disc)
  }

  not jukebox.is_album(disc)
}

// An album whose contents can be read is always taken for one.
pub fn contents_make_an_album(disc: [u8]) -> Bool {
  claim result

  jukebox.read_contents(disc) is none or jukebox.is_album(disc)
}

// So is one with a scratch of up to 32,000 bytes, whatever that holds. So a jukebox that asks won't
// play its lead-in.
pub fn scratched_album_is_recognised(
  album: [u8],
  tracks: ProofOnly<List<Track>>,
  start: ProofOnly<Int>,
) -> Bool {
  proved require disc_kind.is_spared_outside(album, table_for(tracks), start)
  claim result

  proof disc_kind.most_frames_are_spared(album, table_for(tracks), start)
  jukebox.is_album(album)
}

pub data PlayedStretch { samples: List<i16>, is_guessed: List<Bool>, report: StretchReport }

// However damaged an album is, and however it's divided, a stretch has the samples and marks that
// the stretch of all its tracks has at that place.
pub fn stretch_is_part_of_the_whole(
  album: [u8],
  chosen: Stretch,
  all: Stretch,
  sizes: [Size],
) -> Bool {
  require all.from == 0, all.to == all.album_length, all.album_length == chosen.album_length
  claim result

  (audio, _) = jukebox.play_stretch(album, all)
  played = play_stretch_in_pieces(album, chosen, sizes)
  (from, to) = (min(chosen.from, audio.samples.size), min(chosen.to, audio.samples.size))
  played.samples == audio.samples[from..to]
    and played.is_guessed == audio.is_guessed[from..to]
    and played.report.samples_missing == (chosen.to - chosen.from) - (to - from)
}

// Gives the player everything from the start of its range on, and empties its buffer after each
// piece.
pub fn play_stretch_in_pieces(album: [u8], chosen: Stretch, sizes: [Size]) -> PlayedStretch {
  claim chosen.is_played_as(album, result.samples, result.is_guessed)
  claim result.report.is_for(album, chosen)

  var samples = List<i16>(), is_guessed = List<Bool>()
  var reader = StretchPlayer.new(chosen), piece = Audio.new(), start: Size = 0
  bytes = album[min(reader.range.start, album.size)..]
  spec span = reader.span
  for size in sizes.list() + [bytes.size] {
    invariant start <= bytes.size and piece.samples.is_empty()
    invariant reader.given == bytes[..min(start, reader.range.size())]
    invariant samples == sound(reader.signal(), span.from, reader.place())
    invariant is_guessed == guesses(reader.signal(), span.from, reader.place())

    spec given = reader.given
    spec from = reader.place()
    end = start + min(size, bytes.size - start)
    reader.play(bytes[start..end], edit piece)
    proof {
      playback.decoded_stands(given, reader.given)
      playback.stretch_stands(
        playback.up_to(given, span.album_length),
        reader.signal(),
        span.from,
        from,
      )

      // What was played still stands, and this piece goes on from where it stopped.
      playback.stretches_join(reader.signal(), span.from, from, reader.place())
    }

    samples.extend(piece.samples)
    is_guessed.extend(piece.is_guessed)
    piece.clear()
    start = end
  }

  proof {
    stretch.range_is_enough(album, chosen, reader.given)
    playback.stretches_join(
      reader.signal(),
      span.from,
      reader.place(),
      span.place_after(blocks_in(reader.given)),
    )
  }

  report = reader.finish(edit piece)
  PlayedStretch {
    samples: samples + piece.samples,
    is_guessed: is_guessed + piece.is_guessed,
    report,
  }
}

// If an album's disc would play exactly as a plain one, then so does every stretch of it. So what
// promises.stet says of dust and scratches holds for albums too.
pub proof fn repaired_album_plays_exactly(album: [u8], samples: [i16], chosen: Stretch) {
  require album.size >= 65_536, plays_exactly(album[65_536..], samples)
  require chosen.album_length == samples.size

  spec signal = chosen.recording_in(album)
  claim chosen.end_in(album) == chosen.to
  claim sound(signal, chosen.from, chosen.to) == samples[chosen.from..chosen.to]
  claim not guesses(signal, chosen.from, chosen.to).has(true)
  claim playback.guess_count(signal, chosen.from, chosen.to) == 0

  prove every i in 0..samples.size { known_at(signal, i) == some(samples[i]) }
}
