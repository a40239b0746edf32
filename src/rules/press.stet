// What the press may do with the blanks of one color and size.
import sql { Row }
import /src/units { Count, Reserve }

pub data Supply is Row {
  on_hand: Size,
  needed: Size,  // by the open orders of every design
  reserve: Reserve,
}

// Returns how many blanks printing ahead may take.
pub fn Supply.spare(self) -> Size {
  claim if result > 0 { @on_hand - result == @needed + @reserve }
  claim (result == 0) == (@on_hand <= @needed + @reserve)

  max(@on_hand - @needed - @reserve, 0)
}

// What came off the press, for one design on one blank. A late report is a manager's record of
// shirts that are already printed, so refusing it would save no blanks.
pub data Report { good: Count, misprints: Count, is_late: Bool = false }

pub type Refusal = out_of_blanks | not_spare

pub data Printed {
  left: Supply,
  ahead: Size,  // the good prints that no order was waiting for
}

// Returns what a report leaves, or why it's refused. `waiting` is the part of `needed` that's for
// the report's design. Good prints go to those orders first. A misprint is a failed try at one of
// them, unless there are none, or the report has extra copies too. Then it counts as printing
// ahead.
pub fn Supply.after(self, report: Report, waiting: Size) -> Printed {
  require waiting <= @needed

  // Every print or misprint uses exactly one blank.
  claim if succeeds {
    result.left.on_hand == @on_hand - report.good - report.misprints
  }

  // Each good print either ends an order's need for a blank, or is an extra copy.
  claim if succeeds {
    result.ahead == max(report.good - waiting, 0)
      and result.left.needed == @needed - (report.good - result.ahead)
      and result.left.reserve == @reserve
  }

  // After an ordinary report prints ahead, the open orders and the reserve still have their blanks.
  claim if succeeds and not report.is_late and (result.ahead > 0 or waiting == 0) {
    result.left.on_hand >= result.left.needed + @reserve
  }

  // Printing for orders is never refused while there are blanks, even in the reserve.
  claim if waiting > 0 and report.good <= waiting {
    succeeds == (report.good + report.misprints <= @on_hand)
  }

  // Nor is printing ahead, while it stays within what's spare.
  claim if max(report.good - waiting, 0) + report.misprints + @needed + @reserve <= @on_hand {
    succeeds
  }

  // A late report is refused only for using blanks that aren't there.
  claim if report.is_late {
    if report.good + report.misprints <= @on_hand { succeeds } else { fails Refusal.out_of_blanks }
  }

  used = report.good + report.misprints
  if used > @on_hand { fail Refusal.out_of_blanks }

  for_orders = min(report.good, waiting)
  ahead = report.good - for_orders
  is_ahead = ahead > 0 or waiting == 0
  left = Supply { on_hand: @on_hand - used, needed: @needed - for_orders, reserve: @reserve }
  if is_ahead and not report.is_late and left.on_hand < left.needed + left.reserve {
    fail Refusal.not_spare
  }

  Printed { left, ahead }
}
