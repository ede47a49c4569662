// Measures the page in windows of many sizes. The layouts are in site/layouts.css.
import test_tabs { BoundingBox, BrowserTab, css }

pub fn windows_of(widths: [Int], heights: [Int]) -> List<(Int, Int)> {
  widths.flat_map(width => heights.map(height => (width, height)))
}

// These include both sides of each change of layout, and some sizes between them.
pub const all_windows = windows_of(
  [320, 390, 480, 559, 560, 640, 699, 700, 844, 1049, 1050, 1920],
  [200, 290, 340, 400, 479, 480, 559, 560, 620, 740, 1080],
)

// The smallest window of each layout, and two phones. A week's screens are slow to measure.
pub const tight_windows = [
  (320, 200), (320, 568), (439, 480), (440, 480), (560, 290), (560, 340), (640, 290), (699, 290),
  (560, 480), (700, 340), (700, 560), (700, 620), (844, 390), (850, 340), (1050, 340), (1050, 560),
  (1280, 800),
]

pub fn windows_that_fail(
  tab: BrowserTab,
  windows: [(Int, Int)],
  is_fine: fn() -> Bool,
) -> List<Text> {
  var failures = List<Text>()
  for (width, height) in windows {
    tab.resize(width, height)
    if not is_fine() { failures.push("{width}x{height}") }
  }

  failures
}

pub fn is_inside(inner: BoundingBox, outer: BoundingBox) -> Bool {
  outer.x <= inner.x
    and inner.x + inner.width <= outer.x + outer.width
    and outer.y <= inner.y
    and inner.y + inner.height <= outer.y + outer.height
}

// Whether each element is whole within the frame, and clear of the others.
pub fn are_in_view(tab: BrowserTab, elements: Str, frame: Str) -> Bool {
  boxes = tab.bounding_boxes(css(elements))
  outer = tab.bounding_box(css(frame))
  boxes.all(box => is_inside(box, outer) and boxes.count(other => other.overlaps(box)) == 1)
}

// Whether each of these can be scrolled wholly into its frame, as it is when it takes the focus.
pub fn can_be_reached(tab: BrowserTab, targets: [Text], frame: Str) -> Bool {
  for target in targets {
    tab.focus(target)
    box = tab.bounding_box(target)

    // A frame scrolls by whole pixels.
    core = BoundingBox { ..box, y: box.y + 1.0, height: box.height - 2.0 }
    if not is_inside(core, tab.bounding_box(css(frame))) { return false }
  }

  not tab.overflows_horizontally(css("html, header, {frame}"))
}
