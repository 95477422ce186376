// Short ways to build the values that the core's tests need.
import ./amounts { LineQuantity, Money, UnitPrice }
import ./pricing { Bid }
import ./work { Line }

pub fn line(code: Str, estimated: LineQuantity, built: LineQuantity, paid: Money = 0) -> Line {
  Line { code, description: "Work on {code}", unit: "EA", estimated, built, paid }
}

// The bidder named "Winner" has the award.
pub fn bid(bidder: Str, prices: List<(Text, UnitPrice)>) -> Bid {
  Bid { bidder, is_winner: bidder == "Winner", prices: Map.of_pairs(prices) }
}
