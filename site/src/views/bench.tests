import test_tabs { BoundingBox, css, open_tab, role }
import ../player { are_apart }
import ../rules/examples { corner_drain, hotel }
import ../rules/saved_floor { SavedFloor }
import ../saves { open_floor }

with test_tabs

test "the crate's rows don't run into each other in a short window" {
  tab = open_tab("/")
  tab.resize(1024, 600)
  tab.click(role(:tab, "The hotel suite"))
  pictures = tab.bounding_boxes(css(".slot canvas"))
  expect pictures.count(picture => picture.overlaps(pictures[0])) == 1
}

fn bottom(box: BoundingBox) -> F64 { box.y + box.height }

// The sizes are those of common screens, and each side of the style sheet's breakpoints.
test "every tile in the crate shows whole, and nothing on the bench overlaps, at any size" {
  set_time_limit(5m)
  (job, crate_number, shapes) = each((hotel, u32(22), 12), (corner_drain, u32(0), 7))
  tab = open_floor(job, SavedFloor { crate_number, tiles: [] }, has_touch: each(false, true))
  for width in [360, 800, 900, 1366] {
    for height in [360, 576, 580, 650, 736, 740, 784] {
      tab.resize(width, height)
      (pictures, tray) = (tab.bounding_boxes(css(".slot canvas")), tab.bounding_box(css(".slots")))
      expect pictures.size == shapes and are_apart(pictures)
      expect pictures.all(picture => bottom(picture) <= bottom(tray))
      expect are_apart(tab.bounding_boxes(css(".bench > *")))
    }
  }
}
