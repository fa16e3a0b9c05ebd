// Each developer's color and initial, which the map and the panels share.
import ./rules/ledger { Developer }

// A lot that no developer called is the bank's.
pub table color_of(developer: Developer?) -> Literal {
  :you    => "#cf2448"
  :ark    => "#5140b0"
  :dunes  => "#a85f00"
  :lately => "#0d6e52"
  none    => "#39434d"
}

pub fn initial_of(developer: Developer?) -> Text { (developer?.label else "Bank").first_bytes(1) }
