// What the press may do with the blanks of one color and size.
import sql { Row }
import /src/units { Reserve }

pub data Supply is Row {
  on_hand: Size,
  needed: Size,  // by the open orders of every design
  reserve: Reserve,
}

// Returns how many blanks printing ahead may take.
pub fn Supply.spare(self) -> Size {
  claim if result > 0 { @on_hand - result == @needed + @reserve }
  claim (result == 0) == (@on_hand <= @needed + @reserve)

  max(@on_hand - @needed - @reserve, 0)
}
