// Whether a part of the page can be seen without scrolling.
import test_tabs { BoundingBox, BrowserTab, css }

pub fn window_of(width: Int, height: Int) -> BoundingBox {
  BoundingBox { x: 0.0, y: 0.0, width: F64(width), height: F64(height) }
}

pub fn is_inside(box: BoundingBox, frame: BoundingBox) -> Bool {
  box.x >= frame.x
    and box.y >= frame.y
    and box.x + box.width <= frame.x + frame.width
    and box.y + box.height <= frame.y + frame.height
}

// Whether the selector has a match, and every match is wholly inside the frame.
pub fn is_in_sight(tab: BrowserTab, selector: Str, frame: BoundingBox) -> Bool {
  boxes = tab.bounding_boxes(css(selector))
  not boxes.is_empty() and boxes.all(box => is_inside(box, frame))
}
