import ./samples { listed, loose, need }

pub fn summary(plan: Plan) -> List<Text> {
  plan.purchases.map(p => "{p.order.quantity} {p.listing.part} from {p.listing.seller}")
    + plan.shortages.map(short => "{short.need.part} is short")
}

test "a line's portions become shares, which include its repeated setup loss" {
  needs = [Need { ..need(100, "R|S"), setup_loss: 10 }, need(5, "S"), need(1, "T")]
  portions: List<List<Portion>> = [
    [Portion { listing: 0, pieces: 60 }, Portion { listing: 1, pieces: 50 }],
    [Portion { listing: 1, pieces: 5 }],
    [],
  ]
  plan = Plan.of(needs, [listed("R", loose(1)), listed("S", loose(1))], portions, :finished)
  expect summary(plan) == ["60 R from A", "55 S from A", "T is short"]
  expect plan.purchases[1].shares.map(share => (share.pieces, share.total)) == [(50, 110), (5, 5)]
}
