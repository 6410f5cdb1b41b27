// A simulated door with the motor fitted, for trying the driver without hardware. It panics if the
// driver does something that would damage the gears.
//
// Positions are in degrees of the thumb turn, from 0 where the bolt is fully withdrawn. Forces are
// in the milliamps that the motor draws to overcome them.

pub module

import random
import ./motor { Angle, Direction, Milliamps, Motor, Reading, steps_per_turn, tick_ms }

const idle_current = 80.0
const inrush_ms = 30
const hand_degrees_per_ms = 0.4

// What the resident does while the motor turns.
pub type Hand = away | holding | helping | forcing_back

// A shifted sensor reads that many degrees too far clockwise.
pub type Sensor = working | silent | frozen(Angle) | shifted(F64)

pub type Event = door_opens | door_shuts | hand(Hand) | sensor(Sensor) | clutch_slips(Bool)

pub type Door {
  // How it was built and fitted.
  pub travel: F64 = 90.0,
  pub locking: Direction = :clockwise,
  pub sensor_zero: F64 = 0.0,  // What the sensor reads, in degrees, when the bolt is withdrawn.
  pub friction: F64 = 100.0,
  pub stiffness: F64 = 250.0,  // The force for each degree of twist against something solid.
  pub degrees_per_second: F64 = 300.0,  // The motor's speed with no load.
  pub stall_current: F64 = 1600.0,  // This falls as the battery runs down.
  pub angle_noise: F64 = 0.5,
  pub current_noise: F64 = 15.0,

  // What's going on around it.
  pub is_shut: Bool = false,
  pub rubbing: F64 = 0.0,     // More friction in the outer half of the travel, if the door is shut.
  pub frame_at: F64? = none,  // Where the bolt meets the frame, if the door is shut.
  pub snag_at: F64? = none,   // Where the bolt catches on its way back in.
  pub hand: Hand = :away,
  pub sensor: Sensor = :working,
  pub is_clutch_slipping: Bool = false,

  // What has really happened, whatever the driver believes.
  pub readonly bolt: F64 = 0.0,
  pub readonly is_clutch_engaged: Bool = false,
  pub readonly turning: Direction? = none,
  pub readonly awake_ms: Int = 0,
  pub readonly pressing_ms: Int = 0,  // How long the motor has pushed a bolt that couldn't move.
  pub readonly presses: Int = 0,      // How many of its starts have done that.

  twist: F64 = 0.0,  // How far the thumb turn is wound up past the bolt.
  load: F64 = 0.0,
  started_at_ms: Int = 0,
  has_pressed: Bool = false,  // Since that start.
  events: List<(Int, Event)> = [],
  noise: random.Rng,
}

// Makes an open door with a quarter-turn bolt, which is withdrawn. The seed is for sensor noise.
pub fn Door.new(seed: Int = 0) -> Door { Door { noise: random.new(seed) } }

// Turns the thumb turn toward a position, as far as the bolt will go.
pub fn Door.turn_by_hand(edit self, position: F64) {
  if @is_clutch_engaged {
    panic("the resident can't turn the lock, as the clutch is engaged")
  }

  @bolt = @reach(position)
}

// Makes something happen once the driver has been awake for this much longer.
pub fn Door.schedule(edit self, after_ms: Int, event: Event) {
  @events.push((@awake_ms + after_ms, event))
}

pub fn Door.apply(edit self, event: Event) {
  match event {
    :door_opens => @is_shut = false
    :door_shuts => @is_shut = true
    :hand(hand) => @hand = hand
    :sensor(sensor) => @sensor = sensor
    :clutch_slips(is_slipping) => @is_clutch_slipping = is_slipping
  }
}

pub Door is Motor {
  fn engage_clutch(edit self) {
    if @turning is not none { panic("the clutch was engaged while the motor turned") }
    @is_clutch_engaged = true
  }

  fn release_clutch(edit self) {
    if @turning is not none { panic("the clutch was released while the motor turned") }
    @is_clutch_engaged = false
    @twist = 0.0
  }

  fn turn(edit self, direction: Direction) {
    if not @is_clutch_engaged { panic("the motor was started with the clutch open") }
    if @turning is not none { panic("the motor was started while it turned") }
    @turning = direction
    @started_at_ms = @awake_ms
    @has_pressed = false
  }

  fn stop(edit self) { @turning = none }

  fn read(edit self) -> Reading? {
    angle = match @sensor {
      :working => @sense_angle(0.0)
      :silent => return none
      :frozen(stuck_at) => stuck_at
      :shifted(degrees) => @sense_angle(degrees)
    }

    Reading { angle, current: @sense_current(), is_door_shut: @is_shut }
  }

  fn wait_tick(edit self) {
    for _ in 0..tick_ms {
      if @turning is some(direction) {
        @run_one_ms(if direction == @locking { 1.0 } else { -1.0 })
      }

      @awake_ms += 1
    }

    now = @awake_ms
    for (_, event) in @events.filter(((at, _)) => at <= now) { @apply(event) }
    @events.retain(((at, _)) => at > now)
  }
}

// `outward` is 1 if the motor is throwing the bolt, and -1 if it's withdrawing it.
fn Door.run_one_ms(edit self, outward: F64) {
  if @is_clutch_slipping {
    @load = idle_current
    @twist = 0.0
    return
  }

  if @hand is :forcing_back {
    @load = @stall_current
    @twist = 0.0
    @bolt = @reach(@bolt - outward * hand_degrees_per_ms)
    @press_one_ms()
    return
  }

  friction = if @hand is :helping { 0.0 } else { @friction_here() }
  @load = (idle_current + friction + outward * @twist * @stiffness).clamp(0.0, @stall_current)
  degrees = @degrees_per_second / 1000.0 * (1.0 - @load / @stall_current)
  thumb_turn = @bolt + @twist + outward * degrees

  // A twist has to unwind before the bolt follows.
  if outward * (thumb_turn - @bolt) > 0.0 and @hand is not :holding { @bolt = @reach(thumb_turn) }
  @twist = thumb_turn - @bolt
  if outward * @twist > 0.0 { @press_one_ms() }
}

fn Door.press_one_ms(edit self) {
  @pressing_ms += 1
  if not @has_pressed { @presses += 1 }
  @has_pressed = true
}

// The lock's own spring doubles the friction in the middle of the travel.
fn Door.friction_here(self) -> F64 {
  fraction = @bolt / @travel
  rubbing = if @is_shut and fraction > 0.5 { @rubbing } else { 0.0 }
  @friction * (1.0 + 4.0 * fraction * (1.0 - fraction)) + rubbing
}

// Returns how near the bolt can get to a position before something solid stops it.
fn Door.reach(self, position: F64) -> F64 {
  high = if @is_shut and @frame_at is some(frame) and @bolt <= frame { frame } else { @travel }
  low = if @snag_at is some(snag) and @bolt >= snag { snag } else { 0.0 }
  position.clamp(low, high).clamp(0.0, @travel)
}

fn Door.sense_angle(edit self, shift: F64) -> Angle {
  turned = if @locking is :clockwise { @bolt + @twist } else { -(@bolt + @twist) }
  degrees = @sensor_zero + turned + shift + @wobble(@angle_noise)
  steps = (degrees * F64(steps_per_turn) / 360.0).floor()
  u8.wrap(steps.to_int() else panic("the door's measurements aren't finite"))
}

fn Door.sense_current(edit self) -> Milliamps {
  if @turning is none { return 0 }
  current = if @awake_ms - @started_at_ms <= inrush_ms { @stall_current } else { @load }
  u16((current + @wobble(@current_noise)).to_int_clamped(0, 65_535))
}

fn Door.wobble(edit self, size: F64) -> F64 { (@noise.float() * 2.0 - 1.0) * size }
