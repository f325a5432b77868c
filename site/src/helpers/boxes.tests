// Whether things are in view, by where the browser has laid them out.
import test_tabs { BrowserTab, css }

// Whether all of each match shows in the dialog, clear of its buttons. The browser scrolls by whole
// pixels, so a fraction of one doesn't count.
pub fn shows_in_dialog(tab: BrowserTab, target: Str) -> Bool {
  (frame, footer) = (tab.bounding_box(css("dialog")), tab.bounding_box(css("dialog footer")))
  foot = min(frame.y + frame.height, footer.y)
  boxes = tab.bounding_boxes(target)
  not boxes.is_empty()
    and boxes.all(box => box.y > frame.y - 1.0 and box.y + box.height < foot + 1.0)
}
