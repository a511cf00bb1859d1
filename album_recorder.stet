// Turns a list of tracks and a stream of their samples into the bytes of an album.

import ./contents { Contents, RecordError, Track }
import ./recorder { Recorder }

pub unique type AlbumRecorder { recorder: Recorder, samples_left: Size }

// Checks the tracks, and appends their lead-in.
pub fn AlbumRecorder.new(tracks: [Track], edit album: List<u8>) -> AlbumRecorder fails RecordError {
  listed = Contents.of(tracks)
  listed.write(edit album)
  AlbumRecorder { recorder: Recorder.new(), samples_left: listed.length() }
}

// Takes any number of samples, across the joins, and appends the frames that are ready. If they're
// more than the tracks have room for, it takes none of them.
pub fn AlbumRecorder.record(edit self, samples: [i16], edit album: List<u8>) fails RecordError {
  if samples.size > @samples_left { fail :too_many_samples }
  @samples_left -= samples.size
  @recorder.record(samples, edit album)
}

// Appends the rest of the album.
pub fn AlbumRecorder.finish(take self, edit album: List<u8>) fails RecordError {
  if @samples_left > 0 { fail :too_few_samples }
  @recorder.finish(edit album)
}
