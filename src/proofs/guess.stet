// Lemmas on the guess and its rounds.
part of guess

// Reading a photo's samples and writing them back gives its file again, byte for byte.
pub proof fn round_trip(photo: Picture, guess: Guess) {
  require guess.is_of(photo), photo.is_within_white()
  require every i in 0..photo.count() { identical(guess.sample(i), F32(photo.level(i))) }
  claim if guess.finish() returns saved { saved == photo }

  if guess.finish() returns saved {
    prove every i in 0..photo.count() { saved.level(i) == photo.level(i) } by {
      level_rounds_to_itself(photo.level(i), photo.white)
    }

    netpbm.same_levels_same_file(saved, photo)
  }
}

proof fn level_rounds_to_itself(level: u16, white: u16) {
  require level <= white
  claim rounded(F32(level), white) == level
}

// Above row `bottom`, the squares are right in the rows `from..to` of each band.
spec fn are_right(
  problem: Problem,
  guess: [F32],
  squares: [F32],
  bottom: Int,
  from: Int,
  to: Int,
) -> Bool {
  layout = problem.layout
  every at in 0..squares.size {
    y = at / layout.strips()
    not (y < min(bottom, layout.height) and from <= y % layout.band_rows < to)
      or identical(problem.square(guess, y, at % layout.strips()), squares[at])
  }
}

proof fn one_more_band(
  problem: Problem,
  guess: [F32],
  earlier: [F32],
  squares: [F32],
  band: Int,
  from: Int,
  to: Int,
) {
  layout = problem.layout
  (first, size) = (band * layout.band_rows, layout.band_rows * layout.strips())
  due = Cells { top: first + from, bottom: first + to, left: 0, right: layout.strips() }

  require band >= 0, 0 <= from, to <= layout.band_rows
  require 0 <= band * size <= band * size + size <= squares.size, earlier.size == squares.size
  require every at in 0..squares.size {
    0 <= at - band * size < size or identical(squares[at], earlier[at])
  }

  require problem.has_measured(
    Sheet { guess, first, earlier: earlier[band * size..band * size + size] },
    squares[band * size..band * size + size],
    due,
  )
  require are_right(problem, guess, earlier, first, from, to)

  claim are_right(problem, guess, squares, (band + 1) * layout.band_rows, from, to)
  claim every bottom: Int, low: Int, high: Int {
    if are_right(problem, guess, earlier, bottom, low, high) {
      are_right(problem, guess, squares, bottom, low, high)
    }
  }

  passes.measured_part(
    problem,
    Sheet { guess, first: 0, earlier },
    squares,
    first,
    band * size + size,
    due,
  )
}

proof fn all_bands(problem: Problem, guess: [F32], squares: [F32], seam: Int) {
  layout = problem.layout
  (rows, strips) = (layout.bands() * layout.band_rows, layout.strips())

  require squares.size == rows * strips
  require seam == 0 or are_right(problem, guess, squares, rows, 0, seam)
  require are_right(problem, guess, squares, rows, seam, layout.band_rows)

  claim 0 <= layout.height * strips <= squares.size
  claim identical(squares[..layout.height * strips], squares_of(problem, guess))
}

// The blur is a single point, and the guess is the photo.
pub spec fn Guess.is_exact(self) -> Bool {
  @problem.is_point() and @problem.holds_photo(@light, @problem.photo.count())
}

pub proof fn exact_guess_fits(guess: Guess, mismatch: F64) {
  require guess.is_exact(), passes.zeros_add_up_to_zero(), guess.has_mismatch(mismatch)
  claim mismatch == 0.0

  (problem, strips) = (guess.problem, guess.problem.layout.strips())
  squares = squares_of(problem, guess.light)
  prove every at in 0..squares.size { squares[at] == 0.0 } by {
    passes.point_has_no_square(problem, guess.light, at / strips, at % strips)
  }
}
