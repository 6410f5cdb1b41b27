// Why the angle may not say where the bolt is. The state is uncertain while there's any doubt.

// From the least doubt to the most.
pub type Doubt =
  | trusted
  | may_be_frozen     // Any movement that reaches an end rules this out.
  | may_have_shifted  // A frame could then pass for an end, so it takes a movement from end to end.

pub fn Doubt.raised_to(self, other: Doubt) -> Doubt {
  if Int(other) > Int(self) { other } else { self }
}
