// Counts the guesses as they're played, and gathers them into rough spots.

part proofs/spots

import ./decoder { tally }

// A run of guesses with less than a second of good sound between one and the next. Places count the
// samples of both channels from 0, through the whole disc or album.
pub data Spot {
  first: Int,     // The place of its first guess.
  last: Int,      // The place of its last.
  guessed: Size,  // How many of its samples are guesses.
}

// At 44.1 kHz, counting both channels.
const one_second = 88_200

// A player's memory is fixed, so the last spot of a full list takes in every later guess. It takes
// over two and a quarter hours of sound to have this many.
pub const max_spots = 8192

spec data ExactSpot { first: Int, last: Int, guessed: Int }

spec fn Spot.exact(self) -> ExactSpot {
  ExactSpot { first: @first, last: @last, guessed: @guessed }
}

// What the spots have to be, a mark at a time. The first mark is at `start`.
spec fn spots_of(marks: [Bool], start: Int) -> [ExactSpot] {
  opaque

  decreases marks.size

  is_guess = marks.last() else return []
  (earlier, place) = (spots_of(marks[..marks.size - 1], start), start + marks.size - 1)
  if is_guess {
    joined(earlier, ExactSpot { first: place, last: place, guessed: 1 })
  } else {
    earlier
  }
}

// Later guesses join the latest spot, unless a second has gone by and there's room for another.
spec fn joined(spots: [ExactSpot], next: ExactSpot) -> [ExactSpot] {
  latest = spots.last() else return [next]
  if next.first - latest.last > 88_200 and spots.size < 8192 { return spots + [next] }
  both = ExactSpot { first: latest.first, last: next.last, guessed: latest.guessed + next.guessed }
  spots.with_item_at(spots.size - 1, both)
}

pub spec fn are_for(spots: [Spot], marks: [Bool], start: Int) -> Bool {
  opaque

  spots.map(spot => spot.exact()) == spots_of(marks, start)
}

// The promises about spots, which don't depend on how `spots_of` is worded. Each starts and ends on
// a guess, every guess is in just one, and they count them all.
pub proof fn spots_cover_the_guesses(spots: [Spot], marks: [Bool], start: Int) {
  require are_for(spots, marks, start)

  claim every spot in spots {
    start <= spot.first <= spot.last < start + marks.size
      and marks[spot.first - start]
      and marks[spot.last - start]
      and spot.guessed == marks[spot.first - start..spot.last - start + 1].count(it => it)
  }

  claim every i in 0..marks.size {
    not marks[i] or any k in 0..spots.size { spots[k].first <= start + i <= spots[k].last }
  }

  // They're in order, with a second or more between them, so none overlap.
  claim every k in 0..spots.size {
    every j in 0..k { spots[j].last + 88_200 < spots[k].first }
  }

  claim spots.sum(spot => spot.guessed) == marks.count(it => it)

  // There's never a second of good sound within one, unless it's the last of a full list.
  claim spots.size <= 8192
  claim every k in 0..min(spots.size, 8191) {
    is_unbroken(marks, spots[k].first - start, spots[k].last - start)
  }

  exact = spots_of(marks, start)
  prove spots.size == exact.size and every k in 0..spots.size { spots[k].exact() == exact[k] }
  spots_are_in_order(marks, start)
  each_guess_has_a_spot(marks, start)
  spots_count_their_guesses(marks, start)
  counts_add_up(marks, start)
  spots_are_unbroken(marks, start)
}

// From `first` up to `last`, there's always another guess within a second.
pub spec fn is_unbroken(marks: [Bool], first: Int, last: Int) -> Bool {
  opaque

  0 <= first and last < marks.size and every i in first..last {
    any j in i + 1..last + 1 { marks[j] and j - i <= 88_200 }
  }
}

pub type GuessLog {
  pub readonly total: Size = 0,
  pub readonly spots: List<Spot> = [],

  // The first sample's place. Forged contents can put that anywhere, so it's kept out of the
  // counter.
  pub readonly start: Size,
  played: Size = 0,

  // All the marks so far. Only proofs have this, so it takes no memory.
  pub readonly given: ProofOnly<List<Bool>> = proof_only([]),
}
  claim @played == @given.size and @total == @given.count(it => it)
  claim are_for(@spots, @given, @start)

pub fn GuessLog.new(start: Size) -> GuessLog {
  claim result.start == start and result.given.size == 0

  GuessLog { start }
}

// Takes the marks of the next few samples. The caller has counted the guesses among them, so good
// sound is never searched.
pub inline fn GuessLog.add(edit self, is_guessed: [Bool], guessed: Size) {
  require is_guessed.size <= one_second
  proved require guessed == is_guessed.count(it => it)
  claim @given == old @given + is_guessed and @start == old @start

  start = @start + @played
  tally(edit @played, is_guessed.size)
  if guessed > 0 {
    next = spot_in(is_guessed, start, guessed)
    proof spots_are_in_order(@given, @start)
    add_spot(edit @spots, edit @total, next)
    proof piece_joins_at_once(@given, is_guessed, @start, next.first - start, next.last - start)
  } else {
    proof good_sound_adds_none(@given, is_guessed, @start)
  }

  @given = proof_only(@given + is_guessed)
}

// A stretch's start and the number of samples since then are each a Size.
const last_place = 2 * Size.largest()
type Place = Int where 0 <= it <= last_place

// The spot that runs from the first of these guesses to the last.
simd fn spot_in(is_guessed: [Bool], start: Place, guessed: Size) -> Spot {
  proved require is_guessed.has(true)
  claim is_first(is_guessed, result.first - start) and is_last(is_guessed, result.last - start)
  claim result.guessed == guessed

  Spot { first: start + first_guess(is_guessed), last: start + last_guess(is_guessed), guessed }
}

// Good sound is passed over this many marks at a time. One at a time makes a smudged disc a tenth
// slower to play.
const stride = 32

inline fn first_guess(is_guessed: [Bool]) -> Size {
  proved require is_guessed.has(true)
  claim is_first(is_guessed, result)

  var at: Size = 0
  while at + stride <= is_guessed.size and not has_guess(is_guessed[at..][..stride]) {
    at += stride
  }

  while not is_guessed[at] {
    decreases is_guessed.size - at

    at += 1
  }

  at
}

inline fn last_guess(is_guessed: [Bool]) -> Size {
  proved require is_guessed.has(true)
  claim is_last(is_guessed, result)

  var end = is_guessed.size
  while end >= stride and not has_guess(is_guessed[end - stride..end]) { end -= stride }

  while not is_guessed[end - 1] {
    decreases end

    end -= 1
  }

  end - 1
}

inline fn has_guess(is_guessed: [Bool]) -> Bool {
  require is_guessed.size == stride
  claim result == is_guessed.has(true)

  var found = u8(0)
  for i in 0..stride { found |= u8(is_guessed[i]) }
  found != 0
}

// This isn't inlined, so its guards stay out of the players' vector code.
fn add_spot(edit spots: List<Spot>, edit total: Size, next: Spot) {
  proved require total + next.guessed <= Size.largest()
  proved require every spot in spots {
    0 <= spot.last < next.first and spot.guessed + next.guessed <= Size.largest()
  }

  claim total == old total + next.guessed
  claim spots.map(spot => spot.exact())
    == joined((old spots).map(spot => spot.exact()), next.exact())

  total += next.guessed
  is_full = spots.size >= max_spots
  if edit spots.last() is some(latest) and (next.first - latest.last - 1 < one_second or is_full) {
    latest.last = next.last
    latest.guessed += next.guessed
  } else {
    spots.push(next)
  }
}
