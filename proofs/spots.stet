// Why marks can be taken a piece at a time, and what their spots are like.

part of spots

spec fn is_first(marks: [Bool], at: Int) -> Bool {
  0 <= at < marks.size and marks[at] and every i in 0..at { not marks[i] }
}

spec fn is_last(marks: [Bool], at: Int) -> Bool {
  0 <= at < marks.size and marks[at] and every i in at + 1..marks.size { not marks[i] }
}

proof fn good_sound_adds_none(marks: [Bool], piece: [Bool], start: Int) {
  require every i in 0..piece.size { not piece[i] }
  claim spots_of(marks + piece, start) == spots_of(marks, start)
  decreases piece.size

  if piece.size > 0 {
    shorter = piece[..piece.size - 1]
    good_sound_adds_none(marks, shorter, start)
  }
}

// A piece of up to a second is too short for a new spot to start after its first guess.
proof fn piece_joins_at_once(marks: [Bool], piece: [Bool], start: Int, first: Int, last: Int) {
  require piece.size <= 88_200, is_first(piece, first), is_last(piece, last)

  spec place = start + marks.size
  spec next = ExactSpot { first: place + first, last: place + last, guessed: piece.count(it => it) }
  claim spots_of(marks + piece, start) == joined(spots_of(marks, start), next)

  decreases piece.size

  shorter = piece[..piece.size - 1]
  if shorter.find_last_where(it => it) is some(earlier) {
    piece_joins_at_once(marks, shorter, start, first, earlier)
  } else {
    good_sound_adds_none(marks, shorter, start)
  }
}

proof fn spots_are_in_order(marks: [Bool], start: Int) {
  spec spots = spots_of(marks, start)
  claim spots.size <= 8192
  claim every k in 0..spots.size {
    start <= spots[k].first <= spots[k].last < start + marks.size
      and marks[spots[k].first - start]
      and marks[spots[k].last - start]
      and spots[k].guessed <= marks.size
  }

  claim every k in 0..spots.size {
    every j in 0..k { spots[j].last + 88_200 < spots[k].first }
  }

  decreases marks.size

  if marks.size > 0 { spots_are_in_order(marks[..marks.size - 1], start) }
}

proof fn no_guess_follows_the_last_spot(marks: [Bool], start: Int) {
  spec spots = spots_of(marks, start)
  claim if spots.last() is some(latest) { is_last(marks, latest.last - start) }

  decreases marks.size

  if marks.size > 0 {
    no_guess_follows_the_last_spot(marks[..marks.size - 1], start)
  }
}

proof fn each_guess_has_a_spot(marks: [Bool], start: Int) {
  spec spots = spots_of(marks, start)
  claim every i in 0..marks.size {
    not marks[i] or any k in 0..spots.size { spots[k].first <= start + i <= spots[k].last }
  } by {
    if marks[i] { guess_stays_in_its_spot(marks, start, i) }
  }
}

// A guess is in the spot that was the latest when it was played.
proof fn guess_stays_in_its_spot(marks: [Bool], start: Int, i: Int) {
  require 0 <= i < marks.size, marks[i]

  spec spots = spots_of(marks, start)
  spec k = spots_of(marks[..i + 1], start).size - 1
  claim 0 <= k < spots.size and spots[k].first <= start + i <= spots[k].last

  decreases marks.size

  shorter = marks[..marks.size - 1]
  spots_are_in_order(shorter, start)
  if i < shorter.size { guess_stays_in_its_spot(shorter, start, i) }
}

proof fn spots_count_their_guesses(marks: [Bool], start: Int) {
  spec spots = spots_of(marks, start)
  claim every k in 0..spots.size { is_counted(spots[k], marks, start) } by {
    spot_counts_its_guesses(marks, start, k)
  }
}

spec fn is_counted(spot: ExactSpot, marks: [Bool], start: Int) -> Bool {
  start <= spot.first <= spot.last < start + marks.size
    and spot.guessed == marks[spot.first - start..spot.last - start + 1].count(it => it)
}

proof fn spot_counts_its_guesses(marks: [Bool], start: Int, k: Int) {
  require 0 <= k < spots_of(marks, start).size
  claim is_counted(spots_of(marks, start)[k], marks, start)
  decreases marks.size

  shorter = marks[..marks.size - 1]
  if spots_of(shorter, start).get(k) is some(spot) {
    spot_counts_its_guesses(shorter, start, k)
    no_guess_follows_the_last_spot(shorter, start)

    // A spot that grows takes in only good sound and the new guess.
    (from, to) = (spot.first - start, spot.last - start + 1)
    if spots_of(marks, start)[k] != spot {
      prove shorter[to..].count(it => it) == 0
      prove marks[from..] == shorter[from..to] + shorter[to..] + [true]
    }
  }
}

proof fn counts_add_up(marks: [Bool], start: Int) {
  claim spots_of(marks, start).sum(spot => spot.guessed) == marks.count(it => it)
  decreases marks.size

  if marks.size > 0 { counts_add_up(marks[..marks.size - 1], start) }
}

proof fn spots_are_unbroken(marks: [Bool], start: Int) {
  spec spots = spots_of(marks, start)
  claim every k in 0..min(spots.size, 8191) {
    is_unbroken(marks, spots[k].first - start, spots[k].last - start)
  }
}
