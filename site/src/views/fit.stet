// Chooses the low layout for a wide window in which the usual one would hide something vital.
// A media query can't tell, since that depends on the fonts, the scrollbars and the pointer.
import browser
import page

const may_be_low = "(orientation: landscape) and (width >= 568px)"
const vital_parts = ["#above", "#riding", ".go"]

pub fn keep_fitted(fair: HTMLElement) {
  fit(fair)
  window.on_resize(_ => fit(fair))
}

fn fit(fair: HTMLElement) {
  fair.class_list.remove("low")
  if Window.matches_media(may_be_low) and vital_parts.any(is_cut_off) { fair.class_list.add("low") }
}

fn is_cut_off(selector: Str) -> Bool {
  part = page.rect(selector) else panic("{selector} is always on the page")
  window.scroll_y + part.y + part.height > F64(document.document_element.client_height)
}
