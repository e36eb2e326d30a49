// How the scripts in this folder report a wrong answer.

pub data Mismatch { what: Text }

pub fn verify(is_right: Bool, what: Str) {
  if not is_right { fail Mismatch { what } }
}
