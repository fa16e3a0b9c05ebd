// The panels that a small window fixes to its bottom edge, where they can hide part of the page.
import browser

pub type Cover = card | footer

var panels = Map<Cover, HTMLElement>()

// A card's height depends on its plot, and the footer's on the warnings.
pub var heights = List.filled(Cover.all.size, 0.0)
pub live footer_height = @heights[Int(Cover.footer)]

// Each panel calls this as it appears.
pub fn watch(cover: Cover, panel: HTMLElement) {
  @panels[cover] = panel
  ResizeObserver(_ => @heights[Int(cover)] = panel.get_bounding_client_rect().height).observe(panel)
}

// How far down the window the map's column can be seen, while a card is open. A panel that's beside
// the map hides none of it, and if both are in its column, the card is on top of the footer.
pub fn floor_under(map: DOMRect) -> F64 {
  boxes = Cover.all.filter_map(cover => (try @panels.get(cover)).get_bounding_client_rect())
  boxes.first_where(it => it.left < map.right)?.top else F64(window.inner_height)
}
