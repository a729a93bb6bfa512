// The station's generators, boiler and reserve, which a JSON file describes.
import json { Json }
import printf
import unicode
import ./lineup { machine_count }
import ./units { ClockHour, Fuel, Power }

pub type Name = Text where not it.is_blank(), "can't be blank"
pub type Rating = Power where it > 0
pub type MinHours = Int where it >= 1
pub type HoursRun = Int where it >= 0
pub type LitresPerKwh = Decimal(3)
pub type BoilerRate = LitresPerKwh where 0 <= it <= 100

// The machine is free again at `until`.
pub data Maintenance { from: ClockHour, until: ClockHour }
  where until.hours_after(from) > 0, "`until` must be after `from`"

pub data Generator {
  name: Name,
  rating_kw: Rating,
  // It's none if it's left out. The inner optional is only there so that a null can be refused.
  trip_kw: Rating?? = none,
  // These two are from the data sheet, at 0, 25, 50, 75 and 100% of the rating.
  litres_per_hour: [Fuel; 5],
  heat_kw: [Power; 5],
  start_litres: Fuel,
  min_run_hours: MinHours,
  // How long it has been running when the forecast begins, or none if it's stopped.
  running_for_hours: HoursRun?,
  maintenance: List<Maintenance> = [],
} where trip_kw is not some(none), "`trip_kw` must be a number"

pub data Station {
  reserve_kw: Power,
  essential_kw: Power = 0,
  boiler_litres_per_kwh: BoilerRate,
  generators: [Generator; machine_count],
} where has_distinct_names(generators), "each generator needs a name of its own"

Station is Json

// What it can hold when another machine trips.
pub fn Generator.trip_rating(self) -> Rating {
  if @trip_kw is some(some(figure)) { figure } else { @rating_kw }
}

// Names are compared as they're printed, since they're all that tells the report's columns apart.
fn has_distinct_names(generators: [Generator]) -> Bool {
  keys = generators.map(generator => unicode.name_key(printf.replace_control_chars(generator.name)))
  Set.of(keys).size == generators.size
}

// Unknown fields are refused, or a misspelled "maintenance" would let a machine run through it.
pub fn parse(text: Str) -> Station { json.decode_strict<Station>(text) }
