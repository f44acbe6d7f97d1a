// Lemmas on the guess and its rounds.
part of guess

// Reading a photo's samples and writing them back gives its file again, byte for byte.
pub proof fn round_trip(photo: Picture, guess: Guess) {
  require guess.is_of(photo), photo.is_within_white()
  require every i in 0..photo.count() { identical(guess.pixel(i), F32(photo.level(i))) }
  claim if guess.finish() returns saved { saved == photo }

  if guess.finish() returns saved {
    prove every i in 0..photo.count() { saved.level(i) == photo.level(i) } by {
      level_rounds_to_itself(photo.level(i), photo.white)
    }

    netpbm.same_levels_same_file(saved, photo)
  }
}

proof fn level_rounds_to_itself(level: u16, white: u16) {
  require level <= white
  claim rounded(F32(level), white) == level
}
