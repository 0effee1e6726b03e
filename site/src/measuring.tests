// How the page's tests compare the places of things.
import test_tabs { BoundingBox, BrowserTab, css }

pub fn is_within_sides(box: BoundingBox, outer: BoundingBox) -> Bool {
  box.x >= outer.x and box.x + box.width <= outer.x + outer.width
}

fn is_within(box: BoundingBox, outer: BoundingBox) -> Bool {
  is_within_sides(box, outer) and box.y >= outer.y and box.y + box.height <= outer.y + outer.height
}

// Whether all of these are wholly inside `outer`, and clear of each other.
pub fn all_show_in(boxes: [BoundingBox], outer: BoundingBox) -> Bool {
  boxes.all(box => is_within(box, outer) and boxes.count(other => other.overlaps(box)) == 1)
}

// A cutout has a thin border, so it's allowed three pixels.
pub fn is_same_place(a: BoundingBox, b: BoundingBox) -> Bool {
  [a.x - b.x, a.y - b.y, a.width - b.width, a.height - b.height].all(gap => gap.abs() < 3.0)
}

pub fn place_of(tab: BrowserTab, selector: Str) -> BoundingBox { tab.bounding_box(css(selector)) }
