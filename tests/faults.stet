// How the slow models and the programs in test/ say that something is wrong.

pub data Fault { what: Text }

pub fn ensure(is_right: Bool, what: Str) fails Fault {
  if not is_right { fail Fault { what } }
}
