// Why an attempt didn't work.

import ./doubt { Doubt }

pub table Problem  | message: Str {
  not_learned      | "the lock hasn't been learned yet"
  jammed           | "the bolt met something before its end"
  unconfirmed      | "the check after letting go didn't find the door as it should be"
  out_of_range     | "the thumb turn is outside its learned travel: learn the lock again"
  door_open        | "the door is open"
  turned_back      | "the thumb turn went the wrong way"
  no_movement      | "the thumb turn didn't follow the motor: check the battery, clutch and sensor"
  too_slow         | "the movement took too long"
  no_reading       | "the sensors didn't answer"
  sensor_jumped    | "the angle jumped further than the lock can turn"
  sensor_in_doubt  | "the sensor may have shifted: unlock and lock fully, or learn the lock again"

  // These only come from learning, except that a refit can be `too_stiff` too.
  door_shut        | "the door has to be open for learning"
  not_thrown       | "throw the bolt fully by hand first, and check which way locks"
  ends_differ      | "the bolt didn't stop in the same places each time"
  travel_too_short | "the lock turns less than an eighth of a turn"
  travel_too_long  | "the lock turns more than three and a half turns"
  too_stiff        | "the lock takes too much force: ease it, or raise max_current"
  too_springy      | "the stop gives too far: stiffen the mount, or lower max_current"
  too_fast         | "the motor reaches the end before its effort can be measured: slow it down"

  // These refuse a firm unlock and a refit.
  not_jammed       | "a firm unlock has to follow an ordinary one that jammed"
  not_unlocked     | "the door has to be unlocked for a refit"
}

// The doubt that this casts on the angle. A slipping clutch and a frozen sensor look the same to
// the driver, and with the second the bolt has moved unseen.
internal fn Problem.doubt(self) -> Doubt {
  match self {
    :no_movement => :may_be_frozen
    :sensor_jumped | :out_of_range => :may_have_shifted
    else => :trusted
  }
}

pub fn Problem.casts_doubt(self) -> Bool { @doubt() is not :trusted }

pub Problem is Shown {
  fn text(self) -> Text { @message }
}
