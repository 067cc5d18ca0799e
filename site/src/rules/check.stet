// One visit to a gauge, and what was read there.
import time { Date }

// Errors, tolerances and drift are all in percent of the gauge's span, so that gauges with
// different ranges can be compared.
pub type Percent = Decimal(2)
pub type Deviation = Percent where -100 <= it <= 100, "must be from -100 to 100"
pub type Tolerance = Percent where 0 < it <= 100, "must be above 0, and at most 100"

// The error at one test point, before anything was touched and after any adjustment. Nothing is
// found of a unit that's replaced without being read.
pub data Reading { found: Deviation?, left: Deviation }

// There's a reading for each test point, in order.
pub data Check {
  day: Date,
  readings: List<Reading>,
  technician: Text = "",
  note: Text = "",
  // This marks a replacement, at which the old unit was found and one of this model was left.
  new_model: Text? = none,
  // How many times its gauge's tolerance had been changed when it was logged.
  revision: Size = 0,
}

pub fn Check.is_replacement(self) -> Bool { @new_model is not none }

pub fn Check.lacks_model(self) -> Bool { @new_model is some(model) and model.is_blank() }

pub fn Check.was_read(self) -> Bool { @readings.all(reading => reading.found is not none) }

// Found is filled in at every test point, or else this is a replacement and it's wholly blank.
pub fn Check.has_usable_found(self) -> Bool {
  @was_read() or (@is_replacement() and @readings.all(reading => reading.found is none))
}

// An error that's exactly at the limit is still in tolerance.
pub fn is_outside(error: Percent, tolerance: Tolerance) -> Bool {
  error > tolerance or error < -tolerance
}

pub fn Check.was_found_out(self, tolerance: Tolerance) -> Bool {
  claim result == any reading in @readings {
    reading.found is some(found) and found.units.abs() > tolerance.units
  }

  @readings.any(reading => reading.found is some(found) and is_outside(found, tolerance))
}

pub fn Check.was_left_out(self, tolerance: Tolerance) -> Bool {
  claim result == any reading in @readings { reading.left.units.abs() > tolerance.units }

  @readings.any(reading => is_outside(reading.left, tolerance))
}

// In each case, the plant may have relied on wrong readings.
pub fn Check.has_failed(self, tolerance: Tolerance) -> Bool {
  @was_found_out(tolerance) or @was_left_out(tolerance) or not @was_read()
}

// The size of the largest error that the gauge was left with, in either direction.
pub fn Check.worst_left(self) -> Percent { largest(@readings.map(reading => reading.left)).abs() }

// The error that's farthest from zero, whether it was found or left.
pub fn Check.worst_error(self) -> Percent {
  claim every reading in @readings {
    reading.left.units.abs() <= result.units.abs()
      and if reading.found is some(found) { found.units.abs() <= result.units.abs() }
  }

  largest(@readings.map(reading => reading.worst()))
}

fn Reading.worst(self) -> Percent {
  if @found is some(found) { largest([found, @left]) } else { @left }
}

// Returns the value that's farthest from zero, with its sign.
pub fn largest(values: [Percent]) -> Percent {
  claim every value in values { value.units.abs() <= result.units.abs() }
  claim result == 0 or values.has(result)

  values.max_by(value => value.units.abs()) else 0
}
