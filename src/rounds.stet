// Decides when to stop. Past the first round that fits, all that's left to fit is the noise.
import ./blur { Blur }
import ./guess { Guess }
import ./layout
import ./netpbm { Picture }
import ./passes

// A standard deviation, in the photo's own levels.
pub type Noise = F64 where it >= 0.0, "can't be negative"

pub type Cores = Size where it >= 1

pub type Ending = fits | hit_limit

pub data Repair {
  picture: Picture,       // the last round's guess
  mismatches: List<F64>,  // one for each round, where round 0 is the photo as it came
  ending: Ending,
} where mismatches.size >= 1

pub fn Repair.last_round(self) -> Int { @mismatches.size - 1 }
pub fn Repair.last_mismatch(self) -> F64 { @mismatches[@last_round()] }

pub fn repair(
  photo: Picture,
  shape: Blur,
  noise: Noise,
  max_rounds: Size,
  cores: Cores = 1,
) -> Repair {
  require photo.file.size <= layout.max_file_size
  proved require shape.fits(blur.Frame { width: photo.width, height: photo.height })

  // No index is out of range and no size overflows, whatever the sizes and the number of cores.
  claim never panics

  // It stops at the first round that fits, and only then says that it fits.
  claim every round in 0..result.last_round() { not (result.mismatches[round] <= noise) }
  claim (result.ending == :fits) == (result.last_mismatch() <= noise)

  // Otherwise it stops at the limit, and no sooner.
  claim result.last_round() <= max_rounds
  claim if result.ending == :hit_limit { result.last_round() == max_rounds }

  // The harm: the saved picture is never sharpened past the first guess that fits. It has the very
  // pixels of the last round's guess, and each round's mismatch was measured on that round's guess.
  claim guess_of(result.last_round(), photo, shape, cores) is some(saved)
    and saved.finish() == result.picture
  claim every round, mismatch in result.mismatches {
    is_mismatch_of(guess_of(round, photo, shape, cores), mismatch)
  }

  // Samples are read and written exactly, so round 0 is the photo's own file.
  claim if result.last_round() == 0 and photo.is_within_white() { result.picture == photo }

  // A single point misses nothing, so it fits at round 0, whatever the noise and the limit.
  spec is_point = shape.is_point() and passes.zeros_add_up_to_zero()
  claim if is_point { result.last_round() == 0 and result.ending == :fits }

  var current = Guess(photo, shape, cores)
  prove if photo.is_within_white() and current.finish() returns saved { saved == photo } by {
    guess.round_trip(photo, current)
  }

  var mismatches = List<F64>()
  loop {
    invariant not is_point or (mismatches.size == 0 and current.is_exact())
    invariant current.corrections == mismatches.size and mismatches.size <= max_rounds
    invariant identical(guess_of(mismatches.size, photo, shape, cores), some(current))

    // Each mismatch so far was measured on its own round's guess.
    invariant every round, mismatch in mismatches {
      is_mismatch_of(guess_of(round, photo, shape, cores), mismatch)
    }

    // Comparing and correcting are faster together, but a correction is slow to take back. So a
    // round that looks like the last is compared by itself first.
    is_limit = mismatches.size == max_rounds
    is_careful = is_limit or may_fit_next(mismatches, noise)
    spec measured = current
    mismatch = if is_careful { current.compare() } else { current.advance() }
    prove if is_point { mismatch == 0.0 } by { guess.exact_guess_fits(measured, mismatch) }
    mismatches.push(mismatch)
    if mismatch <= noise or is_limit {
      if not is_careful {
        _ = take current  // The new guess's memory takes its place.
        current = replay(mismatches.size - 1, photo, shape, cores)
      }

      return Repair {
        picture: current.finish(),
        mismatches,
        ending: if mismatch <= noise { :fits } else { :hit_limit },
      }
    }

    if is_careful { _ = current.advance() }
  }
}

// A correction overwrites the guess, so the only way to take one back is to start again.
fn replay(round: Size, photo: Picture, shape: Blur, cores: Cores) -> Guess {
  proved require layout.is_workable(photo, shape)
  claim identical(guess_of(round, photo, shape, cores), some(result))

  var current = Guess(photo, shape, cores)
  for done in 0..round {
    invariant current.corrections == done
    invariant identical(guess_of(done, photo, shape, cores), some(current))

    _ = current.advance()
  }

  current
}

// A round's guess is the photo, corrected that many times.
spec fn guess_of(round: Int, photo: Picture, shape: Blur, cores: Cores) -> Guess? {
  require layout.is_workable(photo, shape)
  decreases round

  if round <= 0 { return first_guess(photo, shape, cores) }
  (try advanced(try guess_of(round - 1, photo, shape, cores))).0
}

spec fn is_mismatch_of(guess: Guess?, mismatch: F64) -> Bool {
  guess is some(measured) and measured.has_mismatch(mismatch)
}

// These two let a claim name a call. To a proof, each is none if its call doesn't return.
fn first_guess(photo: Picture, shape: Blur, cores: Cores) -> Guess? {
  proved require layout.is_workable(photo, shape)

  Guess(photo, shape, cores)
}

fn advanced(take current: Guess) -> (Guess, F64)? {
  mismatch = current.advance()
  (current, mismatch)
}

// Whether the next round fits if the mismatch falls a little faster than it just did. A wrong
// forecast only costs time.
fn may_fit_next(mismatches: [F64], noise: Noise) -> Bool {
  [.., earlier, latest] = mismatches else return false
  latest * (latest / earlier).pow(1.25) <= noise
}

// The rounds as CSV. The last column says why the last round is the last.
pub fn Repair.csv(self) -> Text {
  // Every round has one line, in order, and only the last one tells of the ending.
  claim result.bytes == "round,mismatch,status\n".bytes + @lines(@mismatches.size)

  var csv = "round,mismatch,status\n"
  for round, mismatch in @mismatches {
    status = if round < @last_round() { "above_noise" } else { @ending.name }
    csv.add("{round},{mismatch.to_fixed(4)},{status}\n")
  }

  csv
}

// The table's lines for the first `count` rounds.
spec fn Repair.lines(self, count: Int) -> [u8] {
  require count <= @mismatches.size
  decreases count

  if count <= 0 { return [] }
  status = match (count == @mismatches.size, @ending) {
    (false, _) => "above_noise"
    (true, :fits) => "fits"
    (true, :hit_limit) => "hit_limit"
  }

  @lines(count - 1) + "{count - 1},{@mismatches[count - 1].to_fixed(4)},{status}\n".bytes
}
