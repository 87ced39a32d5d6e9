import ./scenes { Setup, moving, still }

const setup = Setup { interval: 10.0 }

test "cells that sit still may be a radius away" {
  motion = measure(setup.film([still("a", 0, 9, 50, 50, 314)]), Limits {})
  expect motion.max_step.is_near(10.0, 0.01)
  expect motion.growth == 0.0 and motion.persistence == 0.0
}

test "a cell that keeps going is expected further on" {
  film = setup.film([moving("a", 0, 9, 10, 50, 100, 8)])
  motion = measure(film, Limits {})
  expect motion.max_step == 20.0
  expect motion.expected(film.tracks[0].sightings, 12) == Blob { x: 106.0, y: 50.0, area: 100.0 }
}

test "growth is measured, and a halving isn't counted in it" {
  film = setup.film(["0,a,50,50,100\n1,a,50,50,110\n2,a,50,50,55\n"])
  expected = measure(film, Limits {}).expected(film.tracks[0].sightings[..1], 2)
  expect expected.area.is_near(121.0, 0.001)
}

test "the user's step replaces the measured one, and a misfit is 1 at the limits" {
  motion = measure(setup.film([still("a", 0, 0, 50, 50, 100)]), Limits { max_step: 3.0 })
  misfit = motion.misfit(Blob { x: 0.0, y: 0.0, area: 2.0 }, Blob { x: 0.0, y: 6.0, area: 3.0 }, 4)
  expect misfit.place == 1.0 and misfit.size.is_near(1.0, 0.000001)
}

test "a few swimmers among still cells keep their course, if the user's step allows for them" {
  rows = List.filled_by(12, i => still("{i}", 0, 9, 10 + 15 * i, 150, 100))
  film = setup.film(rows + [moving("a", 0, 9, 10, 50, 100, 8)])
  expect measure(film, Limits { max_step: 12.0 }).persistence == 1.0
}
