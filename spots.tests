import random
import ./plain

fn GuessLog.add_in_pieces(edit self, is_guessed: [Bool], piece_size: Size) {
  for piece in is_guessed.chunks(piece_size) { @add(piece, piece.count(it => it)) }
}

fn spots_with_gap(good: Size) -> List<Spot> {
  var log = GuessLog.new(10), is_guessed = List.filled(good + 2, false)
  is_guessed[0] = true
  is_guessed[good + 1] = true
  log.add_in_pieces(is_guessed, 88_200)
  log.spots
}

test "a second of good sound parts two guesses, and one sample less doesn't" {
  expect spots_with_gap(0) == [Spot { first: 10, last: 11, guessed: 2 }]
  expect spots_with_gap(88_199) == [Spot { first: 10, last: 88_210, guessed: 2 }]
  expect spots_with_gap(88_200)
    == [Spot { first: 10, last: 10, guessed: 1 }, Spot { first: 88_211, last: 88_211, guessed: 1 }]
}

test "a lone guess is a spot, wherever it is in a piece" {
  size = each(1, 31, 32, 33, 64, 100)
  for at in 0..size {
    var log = GuessLog.new(0)
    log.add(List.filled_by(size, i => i == at), 1)
    expect log.spots == [Spot { first: at, last: at, guessed: 1 }]
  }
}

test "the spots are the plain version's, however the marks are divided" {
  var rng = random.new(each(0..40)), is_guessed = List<Bool>()
  for _ in 0..rng.below(8) {
    is_guessed.grow_by(rng.below(4), true)
    is_guessed.grow_by(if rng.chance(0.5) { rng.below(3000) } else { 88_198 + rng.below(4) }, false)
  }

  start = rng.below(200_000)
  var log = GuessLog.new(start)
  log.add_in_pieces(is_guessed, 1 + rng.below(88_200 >> rng.below(14)))
  expect log.spots == plain.spots_in(is_guessed, start) and log.total == is_guessed.count(it => it)
}

test "the last spot of a full list takes in every later guess" {
  var log = GuessLog.new(0)
  good = List.filled(88_200, false)
  later = each(0, 1, 1000)
  for _ in 0..8192 + later {
    log.add([true], 1)
    log.add(good, 0)
  }

  lone = List.filled_by(8191, n => Spot { first: 88_201 * n, last: 88_201 * n, guessed: 1 })
  last = Spot { first: 88_201 * 8191, last: 88_201 * (8191 + later), guessed: 1 + later }
  expect log.spots == lone + [last] and log.total == 8192 + later
}
