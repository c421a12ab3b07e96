// Which listings a line may use, and how large a need their stock could meet.
import ./money { Count }
import ./parts { Need }
import ./purchases { Listing }

// Returns the most that a line could need and still be met, if its offers had this much room.
pub fn largest_need(need: Need, rooms: [Count]) -> i128 {
  most = rooms.max() else 0
  if need.one_offer or most <= need.setup_loss { return most }
  need.setup_loss + rooms.sum(room => i128(max(room - need.setup_loss, 0)))
}

pub fn positions_by_part(listings: [Listing]) -> Map<Text, List<Size>> {
  var by_part = Map<Text, List<Size>>()
  for position, listing in listings { by_part.get_or_insert(listing.part, []).push(position) }
  by_part
}

// The need's own part comes first, so that an alternative doesn't win a tie.
pub fn approved_listings(need: Need, by_part: Map<Text, List<Size>>) -> List<Size> {
  var approved = List<Size>()
  for part in Set.of(need.approved_parts()) {
    if by_part.get(part) is some(found) { approved.extend(found) }
  }

  approved
}
