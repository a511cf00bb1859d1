// Records a 74-minute album of 99 tracks, keeps just the bytes that its last track needs, and times
// the jump to that track.

import jukebox { AlbumRecorder, Audio, Stretch, StretchPlayer, Track }

const album_length = 4440 * 88_200
const last_length = 264_600
const piece_size = 8820

fn samples_from(start: Int, count: Size) -> List<i16> {
  List.filled_by(count, i => i16.wrap((start + i) % 65_521))
}

fn main() {
  length = (album_length - last_length) / 98
  tracks = List.filled_by(99, i => {
    Track { title: "Song {i + 1}", length: if i < 98 { length } else { last_length } }
  })

  var bytes = List<u8>()
  var recorder = AlbumRecorder.new(tracks, edit bytes)
  start = Clock.monotonic()
  contents = jukebox.read_contents(bytes) else panic("an undamaged album has contents")
  listing = Clock.monotonic() - start
  var player = StretchPlayer.new(Stretch.of(contents, 98))

  var needed = List<u8>(), offset = 0
  for position in 0..album_length by piece_size {
    recorder.record(samples_from(position, piece_size), edit bytes)
    needed.extend(bytes[(player.range.start - offset).clamp(0, bytes.size)..])
    offset += bytes.size
    bytes.clear()
  }

  recorder.finish(edit needed)
  needed.truncate(player.range.size())

  var audio = Audio.new()
  jump = Clock.monotonic()
  player.play(needed, edit audio)
  report = player.finish(edit audio)
  Log.line("listed in {listing}, and played in {Clock.monotonic() - jump}")

  is_exact = audio.samples == samples_from(album_length - last_length, last_length)
  Console.print("{needed.size} bytes, exact: {is_exact}, intact: {report.is_intact()}")
}
