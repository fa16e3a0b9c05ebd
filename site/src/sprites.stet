// The pictures of buildings and features, as SVG paths, so that the map and the panels can both
// draw them. Each fits in a square from -20 to 20.
import ./land/chart { Feature }
import ./rules/buildings { Building }

pub data Shape { path: Literal, fill: Literal = "transparent", stroke: Literal = "#33291f" }

const hotel: List<Shape> = [
  Shape { path: "M0-13V-21L7-19 0-17", fill: "#ffd34e" },
  Shape { path: "M-16 13V-2H16V13Z", fill: "#f6e3c5" },
  Shape { path: "M-18-2L-14-7H14L18-2Z", fill: "#3d5573" },
  Shape { path: "M-7 13V-8H7V13Z", fill: "#fffaf0" },
  Shape { path: "M-9-8L0-15 9-8Z", fill: "#3d5573" },
  Shape { path: "M-2.5 13V8A2.5 2.5 0 0 1 2.5 8V13Z", fill: "#a4442f" },
  Shape {
    path: "M-13 1h3v3h-3zm0 6h3v3h-3zM10 1h3v3h-3zm0 6h3v3h-3zM-4.5-4h3v5h-3zm6 0h3v5h-3z",
    fill: "#3d5573",
    stroke: "transparent",
  },
]

const bathhouse: List<Shape> = [
  Shape { path: "M11-5q-3-3 0-6t0-6M15-4q-2-2 0-5t0-4", stroke: "#ffffff" },
  Shape { path: "M-9-1A9 10 0 0 1 9-1ZM0-11V-15", fill: "#46b9ad" },
  Shape { path: "M-14 12V-1H14V12Z", fill: "#fffaf0" },
  Shape {
    path: "M-11 12V5a2.5 2.5 0 0 1 5 0v7zM-2.5 12V5a2.5 2.5 0 0 1 5 0v7zM6 12V5a2.5 2.5 0 0 1 5 0v7z",
    fill: "#2a6f86",
    stroke: "transparent",
  },
]

const vineyard: List<Shape> = [
  Shape { path: "M0-7Q0-13-4-15" },
  Shape { path: "M0-9Q4-18 13-13Q9-5 0-9Z", fill: "#7dbb4a" },
  Shape { path: "M-4 9a4 4 0 1 0 8 0a4 4 0 1 0-8 0", fill: "#9a55b0" },
  Shape { path: "M0 3a4 4 0 1 0 8 0a4 4 0 1 0-8 0a4 4 0 1 0-8 0a4 4 0 1 0 8 0", fill: "#ad68c2" },
  Shape {
    path: "M-11-3a4 4 0 1 0 8 0a4 4 0 1 0-8 0M3-3a4 4 0 1 0 8 0a4 4 0 1 0-8 0",
    fill: "#ad68c2",
  },
  Shape { path: "M-4-4a4 4 0 1 0 8 0a4 4 0 1 0-8 0", fill: "#c687d8" },
]

const hot_spring: List<Shape> = [
  Shape { path: "M-7 4a7 3 0 1 0 14 0a7 3 0 1 0-14 0", fill: "#b5f0ea", stroke: "#176b70" },
  Shape { path: "M-4 0q-2-2 0-4t0-3M0 1q-2-3 0-5t0-5M4 0q-2-2 0-4t0-3", stroke: "#176b70" },
]

const sunny_slope: List<Shape> = [
  Shape {
    path: "M-2.5 0a2.5 2.5 0 1 0 5 0a2.5 2.5 0 1 0-5 0M0-5v-1M0 5v1M5 0h1M-5 0h-1M3.5 3.5l1 1M-3.5 3.5l-1 1M3.5-3.5l1-1M-3.5-3.5l-1-1",
    fill: "#ffd95e",
    stroke: "#b07d12",
  },
]

pub fn of_building(building: Building) -> List<Shape> {
  match building {
    :vineyard => vineyard
    :bathhouse => bathhouse
    :hotel => hotel
  }
}

pub fn of_feature(feature: Feature) -> List<Shape> {
  match feature {
    :ordinary => []
    :hot_spring => hot_spring
    :sunny_slope => sunny_slope
  }
}
