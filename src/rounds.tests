import random
import ./blur
import ./crop
import ./plain
import ./scenes { distance_from_label, roomy, smeared_label }

test "a smeared label comes out much nearer to the sharp one" {
  set_time_limit(120s)

  // The slanted streak erases some of these bars' detail outright: even a perfect fit to a photo
  // with no noise keeps over half of the error.
  (shape, error_left) = each(
    (blur.streak(7.0, 0.0, roomy), 0.5),
    (blur.streak(6.0, 60.0, roomy), 0.67),
    (blur.disk(5.0, roomy), 0.5),
  )

  photo = smeared_label(shape, 1.0)
  repaired = repair(photo, shape, 1.05, 100)
  expect repaired.ending == :fits
  expect distance_from_label(repaired.picture.samples())
    < error_left * distance_from_label(photo.samples())
  expect repaired.mismatches.reversed().is_sorted()
}

test "going on past the noise makes the picture worse" {
  set_time_limit(120s)
  shape = blur.disk(3.0, roomy)
  photo = smeared_label(shape, 8.0)
  stopped = repair(photo, shape, 8.0, 60)
  overdone = repair(photo, shape, 0.0, 60)
  expect (stopped.ending, overdone.ending) == (:fits, :hit_limit)
  expect 1.5 * distance_from_label(stopped.picture.samples())
    < distance_from_label(overdone.picture.samples())
}

test "a mismatch that equals the noise fits, even in the last round allowed" {
  shape = blur.streak(5.0, 0.0, roomy)
  photo = smeared_label(shape, 1.0)
  limited = repair(photo, shape, 0.0, 3)
  expect (limited.ending, limited.last_round()) == (:hit_limit, 3)

  tie = limited.last_mismatch()
  expect repair(photo, shape, tie, each(3, 100)) == Repair { ..limited, ending: :fits }
  expect repair(photo, shape, tie.nextafter(0.0), 3) == limited
}

test "a fit is the same whether or not it was forecast, and on any number of cores" {
  set_time_limit(120s)
  shape = blur.streak(4.0, 60.0, roomy)
  photo = smeared_label(shape, 1.0)
  (round, is_forecast) = each((0, false), (1, false), (2, true), (6, true))
  limited = repair(photo, shape, 0.0, round)
  noise = limited.last_mismatch()
  expect may_fit_next(limited.mismatches[..round], noise) == is_forecast
  expect repair(photo, shape, noise, 100, each(1, 2, 7)) == Repair { ..limited, ending: :fits }
}

test "the saved picture and the table are the plain version's, up to its first fit" (seed: u32) {
  set_time_limit(120s)
  var rng = random.new(seed)
  photo = scenes.picture(5 + rng.below(8), 5 + rng.below(8), (_, _, _) => rng.below(256))
  shape = blur.streak(1.5 + 2.0 * rng.float(), 180.0 * rng.float(), roomy)
  expected = plain.rounds(photo, shape, 6)
  noise = expected[rng.below(7)].mismatch
  fit = expected.find_where(round => round.mismatch <= noise) else panic("that round fits")
  cores = 1 + rng.below(4)

  repaired = repair(photo, shape, noise, 100, cores)
  expect repaired.ending == :fits and repaired.picture.samples() == expected[fit].samples
  expect repaired.mismatches == expected[..fit + 1].map(round => round.mismatch)

  // Most of these fits are forecast, so also take the way back from one that isn't.
  expect replay(fit, photo, shape, cores).finish() == repaired.picture
}

test "round 0 is the photo as it came" {
  shape = blur.disk(5.0, roomy)
  photo = smeared_label(shape, 1.0)
  (noise, max_rounds, ending) = each((255.0, 9, Ending.fits), (0.0, 0, Ending.hit_limit))
  repaired = repair(photo, shape, noise, max_rounds)
  expect (repaired.picture, repaired.last_round(), repaired.ending) == (photo, 0, ending)
}

test "a single-point blur returns the photo, even with no noise allowed" (seed: u32) {
  var rng = random.new(seed)
  white = each(1, 255, 256, 65535)
  (width, height, channels) = (1 + rng.below(20), 1 + rng.below(20), 1 + 2 * rng.below(2))
  photo = scenes.picture(width, height, (_, _, _) => rng.below(white + 1), channels, white)
  expect repair(photo, blur.disk(1.0, roomy), 0.0, 100)
    == Repair { picture: photo, mismatches: [0.0], ending: :fits }
}

test "a streak or a crop of one pixel returns the photo, across strips and on several cores" (
  seed: u32,
) {
  set_time_limit(120s)
  var rng = random.new(seed)
  (long, short) = (1 + rng.below(1700), 1 + rng.below(9))
  (width, height) = if rng.chance(0.5) { (long, short) } else { (short, long) }
  white = [1, 255, 256, 65535][rng.below(4)]
  photo =
    scenes.picture(width, height, (_, _, _) => rng.below(white + 1), 1 + 2 * rng.below(2), white)

  lit = (rng.below(5), rng.below(5))
  level = 1 + rng.below(255)
  dot = scenes.picture(5, 5, (x, y, _) => if (x, y) == lit { level } else { 0 })
  streak = blur.streak(1.0 - rng.float(), 360.0 * rng.float(), roomy)
  shape = if rng.chance(0.5) { streak } else { crop.shape_and_flaws(dot, roomy).0 }
  expect repair(photo, shape, 0.0, rng.below(3), 1 + rng.below(8))
    == Repair { picture: photo, mismatches: [0.0], ending: :fits }
}

test "the table has a row for each round" {
  picture = scenes.picture(1, 1, (_, _, _) => 0)
  expect Repair { picture, mismatches: [12.5, 3.00004, 1.99996], ending: :fits }.csv()
    == "round,mismatch,status\n0,12.5000,above_noise\n1,3.0000,above_noise\n2,2.0000,fits\n"
  expect Repair { picture, mismatches: [7.0], ending: :hit_limit }.csv()
    == "round,mismatch,status\n0,7.0000,hit_limit\n"
}
