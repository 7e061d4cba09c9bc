// How the ways of writing one number compare.
part of total

// Any other way to write a number has more places, and no fewer digits.
proof fn shortest_is_smallest(units: Int, places: Places, other_units: Int, other_places: Places) {
  claim if (places == 0 or units % 10 != 0)
      and finest(units, places) == finest(other_units, other_places) {
    places <= other_places and units.abs() <= other_units.abs()
  } by {
    cases places
    cases other_places
  }
}

proof fn finer_units_say_the_same(units: Int, places: Places, more: Places) {
  claim if places <= more {
    finest(units * 10.power(more - places), more) == finest(units, places)
  } by {
    cases more
  }
}
