// Floors and codes that were found by changing others, bit by bit, to make the search longer.
import ./code { Allowance, Code, WidthEach }
import ./floor { Floor }
import ./helpers { floor_of }

// Only the doors' widths keep people out.
fn lenient_code(door_width_each: WidthEach, single_exit_allowance: Allowance) -> Code {
  Code {
    door_width_each,
    single_exit_allowance,
    standing_area: 2,
    narrowest_door: 300,
    longest_walk: 500,
    longest_dead_end: 500,
  }
}

// Separate parts of it each have room for half a person more. Without cuts it took 30,000 steps.
pub fn half_people() -> (Floor, Code) {
  floor = floor_of(
    [
      (:standing, 20, 35.1), (:standing, 20, 13.3), (:standing, 20, 8.7), (:standing, 20, 186.3),
      (:standing, 20, 12.9), (:standing, 20, 9.7), (:standing, 20, 167.7), (:standing, 20, 87),
      (:corridor, 20, 198.8), (:standing, 20, 8.6), (:corridor, 20, 12.9),
    ],
    [
      (0, :outside, 5846), (1, :space(2), 1629), (1, :space(0), 3835), (0, :outside, 5895),
      (0, :space(2), 958), (3, :outside, 5814), (4, :space(5), 1879), (4, :space(3), 1663),
      (3, :outside, 5997), (3, :space(5), 1400), (6, :outside, 5740), (7, :space(8), 2079),
      (7, :space(6), 1752), (6, :space(8), 1414), (7, :outside, 2120), (6, :outside, 5989),
      (4, :space(0), 6000), (9, :space(8), 6000), (4, :space(2), 6000), (4, :space(0), 5294),
      (10, :space(4), 1752),
    ],
  )

  (floor, lenient_code(27.6, 205))
}

// Its corridors make thousands of caps that tie, which used to use up the simplex method's pivots.
pub fn empty_corridors() -> (Floor, Code) {
  floor = floor_of(
    [
      (:standing, 20, 95), (:standing, 20, 24.9), (:standing, 20, 10.3), (:corridor, 20, 0.5),
      (:corridor, 20, 184.8), (:corridor, 20, 0.8), (:corridor, 20, 5.5), (:corridor, 20, 5.8),
      (:corridor, 20, 8.9), (:corridor, 20, 88.4), (:standing, 20, 0.5), (:corridor, 20, 11.8),
    ],
    [
      (0, :outside, 6000), (0, :space(1), 1202), (0, :outside, 6000), (3, :space(0), 1406),
      (1, :outside, 3659), (3, :space(1), 404), (2, :space(3), 6000), (4, :outside, 956),
      (9, :space(5), 1169), (10, :space(5), 1170), (3, :space(10), 1510), (2, :outside, 3659),
      (11, :space(9), 5997),
    ],
  )

  (floor, lenient_code(27.7, 229))
}

// Cuts don't help here. With an allowance of 717 it runs out of steps, with 713 it takes 445, and
// with 714 it takes one.
pub fn tangle(allowance: Allowance) -> (Floor, Code) {
  floor = floor_of(
    [
      (:standing, 20, 19), (:corridor, 20, 128.4), (:standing, 20, 18.2), (:standing, 20, 13.7),
      (:standing, 20, 25.2), (:standing, 20, 84.7), (:standing, 20, 3.1), (:standing, 20, 9.7),
      (:standing, 20, 191.5), (:corridor, 20, 14.4), (:standing, 20, 14.5), (:standing, 20, 169.1),
    ],
    [
      (3, :space(11), 3727), (1, :outside, 2445), (11, :space(6), 1385), (8, :space(3), 3727),
      (9, :space(3), 5819), (6, :space(4), 5522), (6, :space(5), 1444), (0, :outside, 360),
      (8, :space(1), 2589), (5, :outside, 1795), (8, :outside, 2923), (9, :outside, 4980),
      (10, :space(6), 3119), (8, :outside, 5830), (10, :outside, 4965), (1, :space(2), 2349),
      (9, :space(1), 3387), (6, :space(11), 3730), (1, :outside, 772), (3, :outside, 3154),
      (1, :outside, 3192), (6, :space(0), 4169), (5, :outside, 2965), (8, :outside, 4813),
      (7, :outside, 1199),
    ],
  )

  (floor, Code { ..lenient_code(7.4, allowance), standing_area: 0.67, corridor_width_each: 1 })
}
