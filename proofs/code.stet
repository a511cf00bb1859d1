// Two sound words differ in at least nine places, so a word has at most one repair.

part of code

pub spec fn sum_of(a: [u8], b: [u8]) -> [u8] {
  opaque

  claim result.size == a.size
  claim every p in 0..a.size { result[p] == a[p] ^ at(b, p) }

  bytes_by(a.size, p => at(a, p) ^ at(b, p))
}

pub spec fn syndromes_of(word: [u8]) -> [u8] {
  opaque

  claim result.size == 8
  claim every j in 0..8 { result[j] == syndrome(word, j) }

  bytes_by(8, j => syndrome(word, j))
}

// Whether this damage to a sound word gives these syndromes.
pub spec fn explains(damage: [u8], syndromes: [u8]) -> Bool {
  every j in 0..8 { value(damage, j) == at(syndromes, j) }
}

pub proof fn undoing_damage(word: [u8], damage: [u8], original: [u8]) {
  require damage.size == word.size, original.size == word.size
  require every p in 0..word.size { original[p] == word[p] ^ damage[p] }
  claim is_codeword(original) == explains(damage, syndromes_of(word))

  prove every j in 0..8 {
    (syndrome(original, j) == 0) == (value(damage, j) == at(syndromes_of(word), j))
  } by {
    polynomials.values_add(word, damage, 1, original, word.size, two_to(j))
  }
}

pub proof fn sound_words_are_far_apart(a: [u8], b: [u8], places: u64) {
  require a.size == b.size, a.size <= 64, is_codeword(a), is_codeword(b), places.count_ones() <= 8
  require every p in 0..a.size { a[p] == b[p] or has_bit(places, p) }
  claim a == b

  undoing_damage(a, sum_of(a, b), b)
  polynomials.light_damage_shows(sum_of(a, b), places, 0)
}

proof fn repairs_agree(word: [u8], a: [u8], b: [u8], erasures: u64, max_errors: Int) {
  require word.size <= 64
  require is_within_limit(word, a, erasures, max_errors)
  require is_within_limit(word, b, erasures, max_errors)
  claim a == b

  counts_add(erasures, differences(word, a))
  counts_add(erasures | differences(word, a), differences(word, b))
  subset_is_smaller(
    differences(word, b) & ~(erasures | differences(word, a)),
    differences(word, b) & ~erasures,
  )
  sound_words_are_far_apart(a, b, erasures | differences(word, a) | differences(word, b))
}

proof fn byte_is_found(word: [u8], original: [u8], erasures: u64, most: Int, place: Int, last: u8) {
  require word.size <= 64, is_within_limit(word, original, erasures, most)
  require at(original, place) <= last
  claim repaired_byte(word, erasures, most, place, last) == at(original, place)
  decreases last

  prove every other: List<u8> {
    if is_within_limit(word, other, erasures, most) { other == original }
  } by {
    repairs_agree(word, other, original, erasures, most)
  }

  if at(original, place) < last {
    byte_is_found(word, original, erasures, most, place, last - 1)
  }
}

pub proof fn only_one_repair(word: [u8], original: [u8], erasures: u64, max_errors: Int) {
  require word.size <= 64, is_within_limit(word, original, erasures, max_errors)
  claim is_repairable(word, erasures, max_errors)
  claim repaired(word, erasures, max_errors) == original

  prove every p in 0..word.size { repaired(word, erasures, max_errors)[p] == original[p] } by {
    byte_is_found(word, original, erasures, max_errors, p, 255)
  }
}

pub proof fn repair_is_within_limit(word: [u8], erasures: u64, max_errors: Int) {
  require word.size <= 64
  claim if is_repairable(word, erasures, max_errors) {
    is_within_limit(word, repaired(word, erasures, max_errors), erasures, max_errors)
  } else {
    repaired(word, erasures, max_errors) == word
  }

  prove every original: List<u8> {
    if is_within_limit(word, original, erasures, max_errors) {
      repaired(word, erasures, max_errors) == original
    }
  } by {
    only_one_repair(word, original, erasures, max_errors)
  }
}

pub proof fn sound_word_is_kept(word: [u8], erasures: u64, max_errors: Int) {
  require word.size <= 64, is_codeword(word), max_errors >= 0
  claim repaired(word, erasures, max_errors) == word and error_count(word, word, erasures) == 0

  bit_sets.same_members(differences(word, word), 0)
  if erasures.count_ones() <= 8 { only_one_repair(word, word, erasures, max_errors) }
}

spec fn parity_places(size: Int) -> u64 {
  opaque

  require 0 <= size <= 56
  claim result.count_ones() == 8
  claim every p in 0..64 { has_bit(result, p) == (size <= p < size + 8) }

  u64(255) <<% size
}

spec fn solved_parity(bytes: [u8]) -> [u8] {
  require bytes.size <= 56

  blank = bytes_by(bytes.size + 8, p => at(bytes, p))
  sum_of(blank, polynomials.solution(blank.size, parity_places(bytes.size), syndromes_of(blank)))
}

proof fn parity_exists(bytes: [u8]) {
  require bytes.size <= 56
  claim is_codeword(solved_parity(bytes))
  claim every p in 0..bytes.size { solved_parity(bytes)[p] == bytes[p] }

  blank = bytes_by(bytes.size + 8, p => at(bytes, p))
  parity = polynomials.solution(blank.size, parity_places(bytes.size), syndromes_of(blank))
  polynomials.solution_fits(blank.size, parity_places(bytes.size), syndromes_of(blank))
  undoing_damage(blank, parity, sum_of(blank, parity))
}

pub proof fn only_one_parity(bytes: [u8], word: [u8]) {
  require bytes.size <= 56, word.size == bytes.size + 8, is_codeword(word)
  require every p in 0..bytes.size { word[p] == bytes[p] }
  claim word == with_parity(bytes)

  sound_words_are_far_apart(word, with_parity(bytes), parity_places(bytes.size))
}

pub proof fn damage_between(word: [u8], original: [u8]) {
  spec damage = sum_of(word, original)

  require word.size <= 64, original.size == word.size, is_codeword(original)

  claim explains(damage, syndromes_of(word))
  claim differences(damage, []) == differences(word, original)

  undoing_damage(word, damage, original)
  prove every p in 0..64 { (at(damage, p) != 0) == (at(word, p) != at(original, p)) }
  bit_sets.same_members(differences(damage, []), differences(word, original))
}

// Undoing damage that explains the syndromes, and is within the limit, is the repair.
pub proof fn damage_is_undone(
  word: [u8],
  damage: [u8],
  places: u64,
  after: [u8],
  erasures: u64,
  max_errors: Int,
) {
  spec errors = (places & ~erasures).count_ones()

  require word.size <= 64, damage.size == word.size, after.size == word.size
  require every p in 0..word.size { after[p] == word[p] ^ damage[p] }
  require explains(damage, syndromes_of(word)), lies_in(damage, places)
  require errors <= max_errors, 2 * errors + erasures.count_ones() <= 8

  claim is_repairable(word, erasures, max_errors) and after == repaired(word, erasures, max_errors)

  undoing_damage(word, damage, after)
  prove every p in 0..64 { has_bit(places, p) or at(word, p) == at(after, p) }
  subset_is_smaller(differences(word, after) & ~erasures, places & ~erasures)
  only_one_repair(word, after, erasures, max_errors)
}

// Allowing more errors doesn't change a repair that needed fewer.
pub proof fn repair_stands(word: [u8], erasures: u64, fewer: Int, more: Int) {
  require word.size <= 64, fewer <= more, is_repairable(word, erasures, fewer)
  claim is_repairable(word, erasures, more)
    and repaired(word, erasures, more) == repaired(word, erasures, fewer)

  repair_is_within_limit(word, erasures, fewer)
  only_one_repair(word, repaired(word, erasures, fewer), erasures, more)
}
