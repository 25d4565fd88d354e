// Which of the parts that were swapped into a chair are still in it.
import ./catalog { Catalog }
import ./history { Name, Serial }

// An assembly's revision doesn't say which revisions are inside it. So a swapped assembly has a
// `contents_serial`, and holds what the line was fitting at that serial number.
pub data Swap { position: Text, part: Name, revision: Name, contents_serial: Serial? = none }

// Whether the line was fitting this revision at `contents_serial`, by the design as it is now. If
// it wasn't, that serial number says nothing about what's inside.
pub fn Swap.was_in_effect(self, catalog: Catalog) -> Bool {
  @contents_serial is some(serial) and catalog.history(@part).in_effect(serial)?.label == @revision
}

// Returns, by position, each swap that no later one has taken out, by itself or with an assembly.
pub fn still_fitted(swaps: [Swap]) -> Map<Text, Swap> {
  var fitted = Map<Text, Swap>()
  for swap in swaps {
    inside = "{swap.position}/"
    fitted.retain((position, _) => not position.starts_with(inside))
    fitted[swap.position] = swap
  }

  fitted
}
