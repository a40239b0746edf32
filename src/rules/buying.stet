// How many blanks to buy, and when those that were bought will be enough.
import json { Json }
import sql { Row }
import time { Date }
import /src/units { CaseSize, LeadDays }
import ./ahead { Weekly, weeks }
import ./press { Supply }

// What's known of one color and size.
pub data Outlook {
  sold: Weekly,  // of all designs
  supply: Supply,
  incoming: Size,
  lead_days: LeadDays,
  case_size: CaseSize,
}

pub data Advice is Json { weekly: Size, target: Size, buy: Size }

// The target lasts through the delivery, and until next week's buying.
pub fn advise(outlook: Outlook) -> Advice {
  // `weekly` is the third highest week.
  claim outlook.sold.count(sold => sold >= result.weekly) >= 3
  claim outlook.sold.count(sold => sold > result.weekly) <= 2

  // One job is never bought again. If it's entered within a week, it can fall in two weeks that are
  // side by side, and wherever those are, some other week sold as much as is expected.
  claim every first in 0..weeks - 1 {
    (outlook.sold[..first] + outlook.sold[first + 2..]).any(sold => sold >= result.weekly)
  }

  // Beyond the orders and the reserve, the target is just enough for the lead time and a week.
  spec committed = outlook.supply.needed + outlook.supply.reserve
  claim 0 <= 7 * (result.target - committed) - result.weekly * (outlook.lead_days + 7) < 7

  // It's whole cases that reach the target, and one case fewer wouldn't.
  claim result.buy % outlook.case_size == 0
  claim expected(outlook) + result.buy >= result.target
  claim if result.buy > 0 {
    expected(outlook) + result.buy - outlook.case_size < result.target
  }

  // Whatever has sold, a shop that follows it has bought for every open order and the reserve.
  claim expected(outlook) + result.buy >= committed

  supply = outlook.supply
  weekly = outlook.sold.sorted()[weeks - 3]
  target = supply.needed + supply.reserve + (weekly * (outlook.lead_days + 7)).ceil_div(7)
  lacking = max(target - supply.on_hand - outlook.incoming, 0)
  Advice { weekly, target, buy: lacking.round_up(outlook.case_size) }
}

spec fn expected(outlook: Outlook) -> Int { outlook.supply.on_hand + outlook.incoming }

// Buying just what's advised leaves nothing to buy, and buying a case fewer doesn't.
pub proof fn advice_is_just_enough(before: Outlook, bought: Size, first: Advice, second: Advice) {
  require first == advise(before)
  require second == advise(Outlook { ..before, incoming: before.incoming + bought })

  claim if bought == first.buy { second.buy == 0 }
  claim if bought <= first.buy - before.case_size { second.buy > 0 }
}

// Blanks of one color and size that are outstanding.
pub data Arrival is Row { due_on: Date, blanks: Size }

spec fn total_of(arrivals: [Arrival]) -> Int { arrivals.sum(arrival => arrival.blanks) }

// Returns the earliest day by which the arrivals add up to `missing`, or none if they never do.
// They have to be in order of date.
pub fn covered_on(missing: Int, arrivals: [Arrival]) -> Date? {
  require missing > 0

  claim (result is none) == (total_of(arrivals) < missing)

  // It's the day of the arrival that brings the last missing blank.
  claim every at, arrival in arrivals {
    if total_of(arrivals[..at]) < missing <= total_of(arrivals[..at + 1]) {
      result == some(arrival.due_on)
    }
  }

  var total = 0
  for at, arrival in arrivals {
    invariant total == total_of(arrivals[..at]) and total < missing

    total += arrival.blanks
    if total >= missing { return arrival.due_on }
  }

  none
}
