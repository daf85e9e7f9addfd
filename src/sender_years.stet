// What one sender has used of a year's allowance, and what's left.
import ./allowance { Allowance, Usage }
import ./boxes { SavedBox }
import ./bulletin { Bulletin }
import ./limits { Limits }
import ./shipments { Assessment, assess_year }

// `shipments` has all of the sender's shipments in the year, in the order that they draw on it.
pub data SenderYear { year: Int, limits: Limits, shipments: List<Assessment> }

// Takes all of one sender's boxes, and fails if the year has no limits.
pub fn SenderYear.new(bulletin: Bulletin, boxes: [SavedBox], year: Int) -> SenderYear {
  SenderYear {
    year,
    limits: bulletin.limits_in(year),
    shipments: assess_year(bulletin, boxes, year),
  }
}

pub fn SenderYear.used(self) -> Usage { @shipments.last()?.used_after() else Usage {} }

pub fn SenderYear.left(self) -> Allowance { Allowance.after(@used(), @limits) }
