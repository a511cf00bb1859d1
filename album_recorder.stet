// Turns a list of tracks and a stream of their samples into the bytes of an album.

import ./contents { Contents, RecordError, Track, is_allowed, table_for, total_length }
import ./lead_in
import ./recorder { Recorder }
import ./recording { disc_of, disc_so_far, max_samples }

// The whole album for these tracks and samples.
pub spec fn album_of(tracks: [Track], samples: [i16]) -> [u8] {
  require samples.size <= max_samples

  lead_in.bytes_for(table_for(tracks)) + disc_of(samples)
}

pub unique type AlbumRecorder { recorder: Recorder, pub readonly samples_left: Size }

// All of the samples so far.
pub spec fn AlbumRecorder.given(self) -> [i16] { @recorder.given }

// Checks the tracks, and appends their lead-in.
pub fn AlbumRecorder.new(tracks: [Track], edit album: List<u8>) -> AlbumRecorder fails RecordError {
  claim succeeds == is_allowed(tracks)
  claim if succeeds {
    result.given().size == 0 and result.samples_left == total_length(tracks)
  }

  claim album == if succeeds { old album + lead_in.bytes_for(table_for(tracks)) } else { old album }

  listed = Contents.of(tracks)
  listed.write(edit album)
  AlbumRecorder { recorder: Recorder.new(), samples_left: listed.length() }
}

// Takes any number of samples, across the joins, and appends the frames that are ready. If they're
// more than the tracks have room for, it takes none of them.
pub fn AlbumRecorder.record(edit self, samples: [i16], edit album: List<u8>) fails RecordError {
  claim succeeds == (samples.size <= old @samples_left)
  claim if succeeds {
    @samples_left == old @samples_left - samples.size
      and @given() == (old self).given() + samples
      and album
        == old album + recording.frames(@given(), (old self).given().size / 24, @given().size / 24)
      and disc_so_far((old self).given()) + album[old album.size..] == disc_so_far(@given())
  } else {
    @samples_left == old @samples_left and @given() == (old self).given() and album == old album
  }

  if samples.size > @samples_left { fail :too_many_samples }
  @samples_left -= samples.size
  @recorder.record(samples, edit album)
}

// Appends the rest of the album.
pub fn AlbumRecorder.finish(take self, edit album: List<u8>) fails RecordError {
  claim succeeds == (@samples_left == 0)
  claim album == if succeeds { old album + recording.last_frames(@given()) } else { old album }
  claim if succeeds {
    disc_so_far(@given()) + recording.last_frames(@given()) == disc_of(@given())
  }

  if @samples_left > 0 { fail :too_few_samples }
  @recorder.finish(edit album)
}
