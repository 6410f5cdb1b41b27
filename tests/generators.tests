// Generated locks and misses, for tests that take parameters.

import ../motor { Direction }
import ../simulator { Door }
import ./helpers { Home, Misses, fitted, installed, own_effort, step_degrees }

// One step of the sensor, and its noise on either side.
pub const resolution = step_degrees + 1.0

pub type Percent = Int where 0 <= it <= 100
pub type Run = Int where 1 <= it <= 12
type TenthsOfDegrees = Int where 520 <= it <= 12_540

pub fn share(whole: F64, percent: Percent) -> F64 { whole * F64(percent) / 100.0 }

pub data Build {
  travel: TenthsOfDegrees,
  locking: Direction,
  sensor_zero: u16,
  friction: Percent,
  speed: Percent,
  seed: u16,
}

// The motor is from 250 to 1,050 degrees a second, and the stops have a stiffness of 10 to 260.
pub data Springs { speed: Percent, give: Percent }

pub fn Build.door(self) -> Door {
  var door = Door.new(@seed)
  door.travel = F64(@travel) / 10.0
  door.locking = @locking
  door.sensor_zero = F64(@sensor_zero) / 10.0
  door.friction = 20.0 + 2.0 * F64(@friction)
  door.degrees_per_second = 250.0 + 2.0 * F64(@speed)
  door
}

pub fn Build.springy_door(self, springs: Springs) -> Door {
  var door = @door()
  door.degrees_per_second = 250.0 + share(800.0, springs.speed)
  door.stiffness = 10.0 * F64(26).pow(share(1.0, 100 - springs.give))
  door
}

// Cuts the travel to 115 degrees at most, for a test that makes very many calls.
pub fn shortened(take door: Door) -> Door {
  door.travel = 52.0 + door.travel / 20.0
  door
}

pub fn Build.install(self) -> Home { installed(@door()) }

pub fn Build.install_springy(self, springs: Springs) -> Home? {
  installed_if_learned(@springy_door(springs))
}

// Returns none if learning refuses the lock.
pub fn installed_if_learned(take door: Door) -> Home? {
  var home = fitted(door)
  if home.learning_problem() is not none { return none }
  home.door.is_shut = true
  home
}

// The lock's own effort is at most 520 mA, and this adds rubbing up to a total of `most`.
pub fn swell(edit home: Home, part: Percent, most: F64) {
  home.door.rubbing = share(most - own_effort(home.door), part)
}

// Misses one reading after each of these numbers of answers, over and over.
pub fn single_misses(answers: [Run]) -> Misses {
  var at = List<Int>(), period = 0
  for run in answers {
    at.push(period + run)
    period += run + 1
  }

  if at.is_empty() { Misses { at: [0], period: 2 } } else { Misses { at, period } }
}
