// Counts the guesses as they're played, and gathers them into rough spots.

import ./decoder { tally }

// A run of guesses with less than a second of good sound between one and the next. Places count the
// samples of both channels from 0, through the whole disc or album.
pub data Spot {
  first: Size,    // The place of its first guess.
  last: Size,     // The place of its last.
  guessed: Size,  // How many of its samples are guesses.
}

const one_second = 88_200

// A player's memory is fixed, so the last spot of a full list takes in every later guess. It takes
// over two and a quarter hours of sound to have this many.
pub const max_spots = 8192

pub type GuessLog {
  pub readonly total: Size = 0,
  pub readonly spots: List<Spot> = [],

  // The place of the next sample to be played.
  place: Size,
}

pub fn GuessLog.new(start: Size) -> GuessLog { GuessLog { place: start } }

// Takes the marks of the next few samples. The caller has counted the guesses among them, so good
// sound is never searched.
pub inline fn GuessLog.add(edit self, is_guessed: [Bool], guessed: Size) {
  require is_guessed.size <= one_second

  start = @place
  tally(edit @place, is_guessed.size)
  if guessed > 0 {
    @total += guessed
    add_spot(edit @spots, spot_in(is_guessed, start, guessed))
  }
}

// The spot that runs from the first of these guesses to the last.
simd fn spot_in(is_guessed: [Bool], start: Size, guessed: Size) -> Spot {
  Spot { first: start + first_guess(is_guessed), last: start + last_guess(is_guessed), guessed }
}

// Good sound is passed over this many marks at a time. One at a time makes a smudged disc a tenth
// slower to play.
const stride = 32

inline fn first_guess(is_guessed: [Bool]) -> Size {
  var at: Size = 0
  while at + stride <= is_guessed.size and not has_guess(is_guessed[at..][..stride]) {
    at += stride
  }

  while not is_guessed[at] { at += 1 }
  at
}

inline fn last_guess(is_guessed: [Bool]) -> Size {
  var end = is_guessed.size
  while end >= stride and not has_guess(is_guessed[end - stride..end]) { end -= stride }
  while not is_guessed[end - 1] { end -= 1 }
  end - 1
}

inline fn has_guess(is_guessed: [Bool]) -> Bool {
  require is_guessed.size == stride

  var found = u8(0)
  for i in 0..stride { found |= u8(is_guessed[i]) }
  found != 0
}

fn add_spot(edit spots: List<Spot>, next: Spot) {
  is_full = spots.size == max_spots
  if edit spots.last() is some(latest) and (next.first - latest.last - 1 < one_second or is_full) {
    latest.last = next.last
    latest.guessed += next.guessed
  } else {
    spots.push(next)
  }
}
