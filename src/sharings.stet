// Shares out the shelf, and plans what's left to buy.
part of plans

pub fn best_with_shelf(
  shelf: Shelf,
  needs: [Need],
  listings: [Listing],
  now: Moment,
  steps: Size = steps_per_group,
  min_saving: MinSaving = default_min_saving,
) -> (Allocation, Plan) {
  proved require have_separate_stock(listings)
  claim result.0.needs == needs and identical(result.0.shelf, shelf)
  claim result.1.needs == result.0.rest
  claim every purchase in result.1.purchases { listings.has(purchase.listing) }

  // **With no shelf, the needs are bought just as they are.**
  claim if shelf.is_empty() { result.0.picks.is_empty() and result.1.needs == needs }

  allocation = shelves.allocate(shelf, needs)
  plan = best(allocation.rest, listings, now, steps, min_saving)
  (allocation, plan)
}
