// Each developer's color and initial, which the map and the panels share.
import ./rules/ledger { Developer }

pub table color_of(developer: Developer) -> Literal {
  :you    => "#cf2448"
  :ark    => "#5140b0"
  :dunes  => "#a85f00"
  :lately => "#0d6e52"
}

pub fn initial_of(developer: Developer) -> Text { developer.label.first_bytes(1) }
