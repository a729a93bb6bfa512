// A lineup is the set of machines that run in one hour. It's a bit mask, as in the old C module.

pub const machine_count = 3
pub const lineup_count = 8

// A machine's position in the station file.
pub type Machine = Int where 0 <= it < machine_count
pub type Lineup = Int where 0 <= it < lineup_count

pub table has(lineup: Lineup, machine: Machine) -> Bool {
  1 or 3 or 5 or 7 | 0 => true
  2 or 3 or 6 or 7 | 1 => true
  4 or 5 or 6 or 7 | 2 => true
  _                | _ => false
}

// The code and the claims both rely on `has`, so it's held to what legacy/genset.h says.
claim every lineup: Lineup {
  every machine: Machine { has(lineup, machine) == (((lineup >> machine) & 1) == 1) }
}

pub inline fn lineup_where(is_in: fn(Machine) -> Bool) -> Lineup {
  (if is_in(0) { 1 } else { 0 }) + (if is_in(1) { 2 } else { 0 }) + (if is_in(2) { 4 } else { 0 })
}

pub inline fn per_machine<T>(item: fn(Machine) -> T) -> [T; machine_count] {
  [item(0), item(1), item(2)]
}

pub inline fn per_lineup<T>(item: fn(Lineup) -> T) -> [T; lineup_count] {
  [item(0), item(1), item(2), item(3), item(4), item(5), item(6), item(7)]
}

test "a lineup is exactly its machines" {
  lineup = each(0..lineup_count)
  expect lineup_where(machine => has(lineup, machine)) == lineup
}
