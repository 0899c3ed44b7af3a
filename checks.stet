// Refuses bad records and distances. The options' checks are in core/settings.stet.

part of folds

fn check_periods(periods: [Period]) {
  if periods.find_where(period => period.end < period.start) is some(record) {
    fail Refusal.ends_before_start(record)
  }

  check_values(periods, period => period.value)
}

fn check_points(points: [Point]) {
  if points.find_where(point => point.coordinates().any(c => not c.is_finite())) is some(record) {
    fail Refusal.bad_coordinate(record)
  }

  check_values(points, point => point.value)
}

fn check_sites(sites: [Site]) {
  if sites.find_where(site => not site.degrees().is_valid()) is some(record) {
    fail Refusal.off_the_globe(record)
  }

  check_values(sites, site => site.value)
}

fn check_values<Record>(records: [Record], value_of: fn(Record) -> F64?) {
  if records.find_where(r => value_of(r) is some(value) and not value.is_finite()) is some(record) {
    fail Refusal.bad_value(record)
  }
}

fn check_buffer_in_time(buffer: Duration) {
  if buffer < 0s { fail Refusal.bad_buffer }
}

fn check_buffer_in_space(buffer: F64) {
  if not (buffer.is_finite() and buffer >= 0.0) { fail Refusal.bad_buffer }
}

fn check_embargo(embargo: Duration?) {
  if embargo is some(pause) and pause < 0s { fail Refusal.bad_embargo }
}

// One huge coordinate would make the ticks so coarse that rounding widens every record's buffer.
fn check_scale(points: [Point], buffer: F64) {
  if points.find_where(point => point.coordinates().any(c => scale.is_too_large(c, buffer)))
      is some(record) {
    fail Refusal.coordinate_too_large(record)
  }
}
