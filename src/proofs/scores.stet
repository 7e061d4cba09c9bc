// Why counting in a finer unit changes no score.
part of scores

pub proof fn continuing_twice(first: ScoreColumn, second: ScoreColumn, third: ScoreColumn) {
  require second.continues(first), third.continues(second)
  claim third.continues(first)

  prove every units in first.units {
    rescaled(rescaled(units, second.places - first.places), third.places - second.places)
      == rescaled(units, third.places - first.places)
  } by {
    rescaling_twice(units, second.places - first.places, third.places - second.places)
  }
}

pub proof fn rescaling_keeps_the_reading(
  written: [u8],
  kind: Kind,
  units: Int,
  places: Int,
  more_places: Int,
) {
  claim if is_read_as(written, kind, units, places)
      and (more_places == 0 or (more_places > 0 and kind is :number))
      and (written.is_empty() or is_score(rescaled(units, more_places))) {
    is_read_as(written, kind, rescaled(units, more_places), places + more_places)
  }
}

// A number or a date has no spaces around it.
pub proof fn scores_need_no_trimming(written: [u8], kind: Kind, units: Int, places: Int) {
  about is_read_as
  claim if is_read_as(written, kind, units, places) { written.trim() == written }
}

proof fn rescaling_twice(units: Int, first: Int, second: Int) {
  require first >= 0, second >= 0
  decreases second
  claim if rescaled(units, first) != no_score or units == no_score {
    rescaled(rescaled(units, first), second) == rescaled(units, first + second)
  }

  if second > 0 { rescaling_twice(units, first, second - 1) }
}

pub proof fn finer_units_are_still_had(stored: Stored, units: Int, places: Int, more_places: Int) {
  require more_places >= 0

  spec finer = rescaled(units, more_places)
  claim if stored.has(units, places) and (is_score(finer) or finer == units) {
    stored.has(finer, places + more_places)
  }

  if places >= stored.places { powers_multiply(places - stored.places, more_places) }
}

proof fn powers_multiply(first: Int, second: Int) {
  require first >= 0, second >= 0
  decreases second
  claim 10.power(first + second) == 10.power(first) * 10.power(second)

  if second > 0 { powers_multiply(first, second - 1) }
}
