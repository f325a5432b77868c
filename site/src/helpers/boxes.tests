// Whether things are in view, by where the browser has laid them out.
import test_tabs { BoundingBox, BrowserTab, css }

pub fn window_of(width: Int, height: Int) -> BoundingBox {
  BoundingBox { x: 0.0, y: 0.0, width: F64(width), height: F64(height) }
}

// How far the box sticks out of the frame, on its worst side. It's 0 or less if it's all inside.
fn overhang(frame: BoundingBox, box: BoundingBox) -> F64 {
  across = max(frame.x - box.x, (box.x + box.width) - (frame.x + frame.width))
  down = max(frame.y - box.y, (box.y + box.height) - (frame.y + frame.height))
  max(across, down)
}

pub fn holds(frame: BoundingBox, box: BoundingBox) -> Bool { overhang(frame, box) <= 0.0 }

// For what has been scrolled into view. The browser scrolls by whole pixels, so a fraction of one
// doesn't count.
fn nearly_holds(frame: BoundingBox, box: BoundingBox) -> Bool { overhang(frame, box) < 1.0 }

// Whether all of each match shows in the dialog, clear of its buttons.
pub fn shows_in_dialog(tab: BrowserTab, target: Str) -> Bool {
  (dialog, footer) = (tab.bounding_box(css("dialog")), tab.bounding_box(css("dialog footer")))
  frame = BoundingBox { ..dialog, height: min(dialog.height, footer.y - dialog.y) }
  boxes = tab.bounding_boxes(target)
  not boxes.is_empty() and boxes.all(box => nearly_holds(frame, box))
}
