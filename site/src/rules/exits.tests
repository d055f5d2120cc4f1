import ./code { Code }
import ./helpers { floor_of }

// A hall has two doors of 180 onto a corridor of 240, and one of 150 to the outside.
fn hall_and_corridor() -> Network {
  floor = floor_of(
    [(:standing, 15, 10), (:corridor, 10, 1.2)],
    [(0, :space(1), 900), (1, :space(0), 900), (0, :outside, 750), (1, :outside, 1500)],
  )

  Network.of(floor, Code {})
}

test "doors onto one corridor share it, so the worst loss needn't be the widest door" {
  expect Exits.of(hall_and_corridor(), 0b01)
    == Exits { all_open: 390, worst_loss: 2, after_worst_loss: 240, rationed: 180 }
}

test "doors within a group aren't ways out of it" {
  expect Exits.of(hall_and_corridor(), 0b11)
    == Exits { all_open: 450, worst_loss: 3, after_worst_loss: 150, rationed: 120 }
}

test "a single door serves the allowance, or its own capacity if that's less" {
  floor = floor_of([(:standing, 10, 10)], [(0, :outside, 900)])
  expect most_in(Network.of(floor, Code {}), 1, 1) == 60
  expect most_in(Network.of(floor, Code { door_width_each: 20 }), 1, 1) == 45
}
