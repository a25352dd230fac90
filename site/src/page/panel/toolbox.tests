import test_tabs { css, wait }
import ../../fixtures/visitor { are_apart, open_desert }

with test_tabs

test "the seven tools fill two rows, with room for their names" {
  set_time_limit(480s)
  tab = open_desert()
  for (width, height) in [(1336, 700), (844, 390), (390, 800), (320, 640)] {
    tab.resize(width, height)
    wait(500ms)
    for tool in Tool.all {
      tab.click(tool.title)
      expect not tab.overflows_horizontally(tool.title)
    }

    (whole, boxes) =
      (tab.bounding_box(css(".tools")), Tool.all.map(it => tab.bounding_box(it.title)))
    expect whole.x + whole.width <= F64(width) and whole.y + whole.height <= F64(height)
    for k, box in boxes {
      expect box.width >= 44 and box.height >= 40 and boxes[..k].all(it => are_apart(box, it))
    }

    for (first, last) in [(boxes[0], boxes[2]), (boxes[3], boxes[6])] {
      expect first.y == last.y and (last.x + last.width - first.x - whole.width).abs() < 1
    }
  }
}
