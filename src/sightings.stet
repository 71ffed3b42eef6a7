// What an arrangement is made from.
import ./frames { Frame }
import ./shapes { Structure }

// A structure as it is in one step. With `skips_returned`, it's arranged without the members whose
// ids have returned.
pub data Sighting {
  step: Size,
  frame: read Frame,
  structure: read Structure,
  skips_returned: Bool = false,
}
