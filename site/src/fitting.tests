// The page in small windows, such as a phone's, or a screen that's zoomed to 400%.
import random
import test_tabs { BoundingBox, BrowserTab, css }
import ./rules/design { Design, numbered }
import ./rules/dye { Dye }
import ./starters { Starter, divided, fill }
import ./testing/page { open_with }
import ./testing/samples { longest }

with test_tabs

// Words and controls are larger on a touch screen.
fn open_in(design: Design, width: Int, height: Int, is_touch: Bool = false) -> BrowserTab {
  tab = open_with(design, is_touch: is_touch)
  tab.set_frame_rate(2)
  tab.resize(width, height)
  tab
}

// The egg fills all but a fiftieth of its picture's height.
fn egg_height(tab: BrowserTab) -> F64 { tab.bounding_box(css("#egg")).height / 1.02 }

fn is_inside(inner: BoundingBox, outer: BoundingBox) -> Bool {
  outer.x <= inner.x
    and inner.x + inner.width <= outer.x + outer.width
    and outer.y <= inner.y
    and inner.y + inner.height <= outer.y + outer.height
}

test "every tab fits a phone, with the egg in view" {
  tab = open_with(Design {
    ..Starter.highland.design(),
    tool: :heavy,
    dye_order: [:walnut, :yellow],
  })

  tab.resize(360, 700)
  for name in ["Start", "Bands", "Dyes", "Guide"] {
    tab.click(name)
    expect not tab.overflows_horizontally(css("html, .sheet, .frames"))
    expect tab.bounding_box(css("#egg")).height > 150.0
  }
}

test "at 400% zoom the egg is large enough, its buttons cover nothing, and every tab opens" {
  set_time_limit(2m)
  tab = open_in(Starter.rose.design(), 320, 256)
  tab.click("Turn")
  expect egg_height(tab) >= 120.0
  for name in ["Start", "Bands", "Dyes", "Guide"] {
    tab.click(name)
    expect tab.texts(css("[role=tab][aria-selected=true]")) == [name]
    expect not tab.overflows_horizontally(css("html, .stage, [role=tablist], .sheet"))
    others = tab.bounding_boxes(css("#egg, .caption p, .masthead, .bench"))
    for button in ["Watch it made", "Hold still"] {
      expect not others.any(box => box.overlaps(tab.bounding_box(button)))
    }
  }
}

test "the whole Diamonds button shows in a narrow window" {
  tab = open_in(Starter.rose.design(), 320, 640, is_touch: each(false, true))
  tab.click("Bands")
  button = tab.bounding_box("Diamonds")
  expect button.x + button.width <= 320.0 and not tab.overflows_horizontally(css(".sheet"))
}

test "on a small phone on its side, an egg with 35 steps shows, and each can be chosen" {
  set_time_limit(2m)
  tab = open_in(longest(), 568, 270)
  expect egg_height(tab) >= 120.0
  for step in 1..=35 {
    frame = css(".frames button:nth-child({step})")
    tab.click(frame)
    expect tab.attribute(frame, "aria-pressed") == "true"
    expect tab.bounding_box(frame).width >= 24.0 and egg_height(tab) >= 120.0
  }
}

test "each of 35 steps is 24 pixels wide or more, in view and can be chosen, on any screen" {
  set_time_limit(3m)
  (width, height) = each((390, 800), (320, 568), (700, 360), (1280, 800))
  tab = open_in(longest(), width, height)
  stage = tab.bounding_box(css(".stage"))
  expect stage.x + stage.width <= F64(width) and stage.y + stage.height <= F64(height)
  for step in 1..=35 {
    frame = css(".frames button:nth-child({step})")
    box = tab.bounding_box(frame)
    expect box.width >= 24.0 and box.height >= 24.0
    expect stage.x <= box.x and box.x + box.width <= stage.x + stage.width
    expect stage.y <= box.y and box.y + box.height <= stage.y + stage.height
    tab.click(frame)
    expect tab.attribute(frame, "aria-pressed") == "true"
  }
}

test "a long offer of dabs stays in its box on a phone" {
  tab = open_in(longest(), 390, 800)
  tab.click("Dyes")
  offer = tab.bounding_box(css(".offer"))
  expect tab.bounding_boxes(css(".offer > *")).all(box => is_inside(box, offer))
  expect not tab.overflows_horizontally(css(".sheet, .offer, .offer > *"))
}

// It has long names for its bands and their contents, and every kind of note and badge.
fn wordiest() -> Design {
  bands = List.filled_by(7, at => {
    first = fill(:horns, :black, Dye.all[at + 1], Dye.all[at + 4])
    second = fill(:teeth, Dye.all[at + 3], Dye.all[at + 5], :white)
    divided(if at == 6 { 20 } else { 8 }, :triangles, first, second, repeats: 12)
  })

  Design {
    tool: :heavy,
    line: :sky,
    bands: numbered(bands),
    dye_order: [:green, :wine, :sky, :pink],
    dabs: [:sky, :black],
    wants_rinses: true,
  }
}

// What she reads or uses. None of these is inside another.
const things =
  ":is(button, input, output, h1, h2, h3, p, .name, .badge, .note > *, .words li, #egg)"

// Boxes that only share an edge may be rounded into each other.
fn shrunk(box: BoundingBox) -> BoundingBox {
  BoundingBox { x: box.x + 0.5, y: box.y + 0.5, width: box.width - 1.0, height: box.height - 1.0 }
}

fn overlaps_in(boxes: [BoundingBox]) -> List<(BoundingBox, BoundingBox)> {
  var pairs = List<(BoundingBox, BoundingBox)>()
  for at, box in boxes {
    for other in boxes[..at] {
      if shrunk(box).overlaps(other) { pairs.push((box, other)) }
    }
  }

  pairs
}

fn check_fit(tab: BrowserTab, width: Int, height: Int) {
  tab.resize(width, height)
  expect egg_height(tab) >= 120.0
  expect not tab.overflows_horizontally(
    css("html, .stage, [role=tablist], .sheet, section, li, .note, .name, button")
  )
  expect tab.bounding_boxes(css(".frames button")).all(box => min(box.width, box.height) >= 24.0)

  // A part that scrolls may hold more than it shows, so each part's things are compared by
  // themselves. The panel is always tall enough to use.
  parts = [".masthead", ".stage", "[role=tablist]", ".sheet"]
  expect overlaps_in(parts.map(part => tab.bounding_box(css(part)))) == []
  expect tab.bounding_box(css(".sheet")).height >= 100.0
  for part in parts {
    frame = tab.bounding_box(css(part))
    boxes = tab.bounding_boxes(css("{part} {things}:not(button *, .note > ul)"))
    expect overlaps_in(boxes) == []
    expect boxes.all(box => frame.x <= box.x and box.x + box.width <= frame.x + frame.width)
  }
}

// Each layout is tightest at its least size, and is stretched just before the next one begins.
// These follow the limits in ../layouts.css.
const tight_sizes = [
  (320, 256), (320, 519), (320, 520), (567, 256), (567, 520), (568, 256), (568, 569), (819, 256),
  (820, 256), (820, 520), (820, 1100), (1090, 600), (1192, 600),
]

test "in any window, every word and control has a place of its own, and none is off to the side" {
  set_time_limit(4m)
  design = each(Starter.rose.design(), longest(), wordiest())
  tab = open_in(design, 1280, 800, is_touch: each(false, true))
  tab.click("Turn")
  var dice = random.new(1)
  for name in ["Start", "Bands", "Dyes", "Guide"] {
    tab.click(name)
    for (width, height) in tight_sizes { check_fit(tab, width, height) }
    for _ in 0..4 { check_fit(tab, 320 + dice.below(600), 256 + dice.below(600)) }

    // The next tab has a step's longer caption over the strip.
    tab.click(css(".frames button:nth-child(4)"))
  }
}
