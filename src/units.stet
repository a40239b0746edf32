// The sizes of what a request may hold. They're far beyond what a small shop needs.
import unicode

pub type Cents = Int where 0 <= it <= 10_000_000
pub type Quantity = Int where 1 <= it <= 10_000
pub type Count = Int where 0 <= it <= 10_000
pub type Reserve = Int where 0 <= it <= 1_000_000
pub type BlankCount = Int where 0 <= it <= 1_000_000
pub type LeadDays = Int where 0 <= it <= 365
pub type CaseSize = Int where 1 <= it <= 10_000

// A space at either end would let "black " pass for a color of its own.
pub type Name = Text
  where 1 <= it.char_count() <= 100 and unicode.trim(it) == it,
    "must be 1 to 100 characters, with no space at either end"
