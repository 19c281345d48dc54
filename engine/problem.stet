// The ways in which a system can be described wrongly.

pub type Problem =
  | empty_field
  | varying_fields
  | too_many_states
  | no_initial_states
  | initial_outside_domain(Size)
  | duplicate_name(Text)

Problem is Shown {
  fn text(self) -> Text {
    match self {
      :empty_field => "a field is declared with no values"
      :varying_fields => "the fields don't declare the same values in every state"
      :too_many_states => "the fields declare more states than an Int can count"
      :no_initial_states => "the system has no initial states"
      :initial_outside_domain(index) =>
        "the initial state at index {index} is outside the declared domain or is skipped"
      :duplicate_name(name) => "two statements are named \"{name}\""
    }
  }
}
