// Why a track starts no earlier than the one before it ends.

part of contents

pub proof fn lengths_add_up(tracks: [Track], track: Int, end: Int) {
  require 0 <= track <= end <= tracks.size
  claim if every each in tracks { each.length >= 0 } {
    0 <= total_length(tracks[..track]) <= total_length(tracks[..end]) <= total_length(tracks)
      and (track == end
        or total_length(tracks[..track]) + tracks[track].length <= total_length(tracks[..end]))
  }
}
