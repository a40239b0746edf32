// How many blanks to buy, and when those that were bought will be enough.
import json { Json }
import sql { Row }
import time { Date }
import /src/units { CaseSize, LeadDays }
import ./ahead { Weekly, weeks }
import ./press { Supply }

// What's known of one color and size.
pub data Outlook {
  sold: Weekly,  // of all designs
  supply: Supply,
  incoming: Size,
  lead_days: LeadDays,
  case_size: CaseSize,
}

pub data Advice is Json { weekly: Size, target: Size, buy: Size }

// The target lasts through the delivery, and until next week's buying.
pub fn advise(outlook: Outlook) -> Advice {
  supply = outlook.supply
  weekly = outlook.sold.sorted()[weeks - 2]  // so that one bulk order isn't copied
  target = supply.needed + supply.reserve + (weekly * (outlook.lead_days + 7)).ceil_div(7)
  lacking = max(target - supply.on_hand - outlook.incoming, 0)
  Advice { weekly, target, buy: lacking.round_up(outlook.case_size) }
}

// Blanks of one color and size that are outstanding.
pub data Arrival is Row { due_on: Date, blanks: Size }

// Returns the earliest day by which the arrivals add up to `missing`, or none if they never do.
// They have to be in order of date.
pub fn covered_on(missing: Int, arrivals: [Arrival]) -> Date? {
  var total = 0
  for arrival in arrivals {
    total += arrival.blanks
    if total >= missing { return arrival.due_on }
  }

  none
}
