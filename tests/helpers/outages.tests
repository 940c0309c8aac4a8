// A predicate that can be made to fail.

import ../model { accepts }

pub data Unavailable {}

pub fn accepts_if_up(is_up: Bool, wanted: Int, offered: Int) -> Bool {
  if not is_up { fail Unavailable {} }
  accepts(wanted, offered)
}
