// Why a sample is run, which decides what's added to the findings.
import ./listing { Listing }
import ./suspects { Search }

pub type Goal =
  | report(Style)   // The text after its name, and its simplest suspect if a verdict will follow.
  | search(Search)  // The suspects that the search asks for.

pub data Style { listing: Listing = :plain, has_stats: Bool = false }

pub fn Goal.has_stats(self) -> Bool { self is :report(style) and style.has_stats }
