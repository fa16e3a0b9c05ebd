// What each building costs and earns. All money is in thousands of dollars.
import json { Json }
import ./sites { Site, Zone }

pub table Building | label: Str  | cost: Size | haul_fee: Size {
  vineyard         | "Vineyard"  | 30         | 6
  bathhouse        | "Bathhouse" | 60         | 8
  hotel            | "Hotel"     | 160        | 30
}

pub Building is Json

// When the game ends, a building that's dry counts for this many years of its rent.
pub const closing_years = 3

pub fn Building.salvage(self) -> Size { @cost * 2 / 5 }

// The fee covers a short haul. Each plot crossed adds $2k, and each 2 m climbed adds $1k.
pub fn Building.haul_price(self, plots_crossed: Size, climb: Size) -> Int {
  @haul_fee + 2 * plots_crossed + climb / 20
}

table base_rent(building: Building, zone: Zone) -> Int {
  _          | :flooded    => 0
  :vineyard  | :waterfront => 10
  :vineyard  | :lake_view  => 6
  :vineyard  | :inland     => 4
  :bathhouse | :waterfront => 26
  :bathhouse | :lake_view  => 6
  :bathhouse | :inland     => 2
  :hotel     | :waterfront => 32
  :hotel     | :lake_view  => 12
  :hotel     | :inland     => 4
}

// A year's rent.
pub fn Building.rent(self, site: Site) -> Int {
  claim if site.zone == :flooded { result == 0 } else { result > 0 }

  base = base_rent(self, site.zone)
  match (self, site.feature) {
    (:vineyard, :sunny_slope) => base * 3 / 2
    (:bathhouse, :hot_spring) => base * 3 / 2
    (:hotel, _) => base + base / 4 * site.lake_size
    else => base
  }
}

// No spring, slope or view makes up for being off the water. A crater has five hollows.
pub proof fn waterfront_earns_most(building: Building, shore: Site, other: Site) {
  require shore.zone == :waterfront and other.zone != :waterfront and other.lake_size <= 5
  claim building.rent(shore) > building.rent(other)
}

// The land office's price for a plot, which only looks at where the water is today.
pub table list_price(zone: Zone) -> Size {
  :flooded    => 0
  :waterfront => 20
  :lake_view  => 10
  :inland     => 5
}

// What a bare plot is worth once the lake has stopped rising.
pub table closing_price(zone: Zone) -> Size {
  :flooded    => 0
  :waterfront => 100
  :lake_view  => 20
  :inland     => 5
}

expect Building.all.map(it => it.rent(Site { zone: :waterfront, lake_size: 1 })) == [10, 26, 40]
expect Building.all.map(it => it.rent(Site { zone: :lake_view, lake_size: 1 })) == [6, 6, 15]
expect Building.all.map(it => it.rent(Site { zone: :inland })) == [4, 2, 4]
expect Building.hotel.rent(Site { zone: :waterfront, lake_size: 5 }) == 72
expect Building.hotel.rent(Site { zone: :lake_view, lake_size: 3, feature: :hot_spring }) == 21
expect Building.vineyard.rent(Site { zone: :inland, feature: :sunny_slope }) == 6
expect Building.bathhouse.rent(Site { zone: :waterfront, feature: :hot_spring }) == 39
expect Building.bathhouse.rent(Site { zone: :waterfront, feature: :sunny_slope }) == 26
expect Building.hotel.haul_price(3, 105) == 41
expect Building.all.map(it => it.salvage()) == [12, 24, 64]
expect Building.all.map(it => Int(it.cost)) == [30, 60, 160]
expect Building.all.map(it => it.haul_price(1, 19)) == [8, 10, 32]
expect Zone.all.map(it => Int(list_price(it))) == [0, 20, 10, 5]
expect Zone.all.map(it => Int(closing_price(it))) == [0, 100, 20, 5]
