import test_tabs { css, role, wait }
import ./design { Design, Person }
import ./face { Face }
import ./looking { are_apart, canvas, is_inside, reports }
import ./outline { Proportions }
import ./samples { link_to }
import ./visiting { open_page, saved_drawing }

with test_tabs

test "every step fits a phone, even with a long name" {
  tab = open_page()
  tab.resize(360, 700)
  tab.type("Name", "W".repeat(24))
  for step in ["Second face", "Vase", "Slices"] {
    tab.click(role(:tab, step))
    expect not tab.overflows_horizontally(css("html"))
  }
}

test "whatever the names and the window, the buttons that bear them are whole, apart and working" {
  set_time_limit(240s)
  (first, second) = each(
    ("", ""),
    ("Anne-Marie Dupont", "Jean-Baptiste"),
    ("Maximiliana Featherstone", "Christopher Abernathy"),
    ("W".repeat(96), "W".repeat(96)),
    ("Bo", "W".repeat(96)),
    ("﷽".repeat(32), "a\nb ".repeat(24)),
  )
  design = Design {
    first: Person { name: first, face: Face {} },
    second: Person { name: second, face: Face {} },
  }

  tab = open_page(link_to(design))
  for width in [320, 360, 390, 1280] {
    tab.resize(width, 800)
    for toggle in ["Hide faces", "Show faces"] {
      for (controls, holder) in [(".stage button", canvas), ("[role=tab]", css("[role=tablist]"))] {
        (boxes, frame) = (tab.bounding_boxes(css(controls)), tab.bounding_box(holder))
        expect boxes.all(box => is_inside(box, frame)) and are_apart(boxes)
        expect not tab.overflows_horizontally(css(controls))
      }

      // A long name doesn't squeeze out a short one.
      if first == "Bo" {
        expect not tab.overflows_horizontally(css(".views :first-child > span"))
      }

      tab.click(toggle)
    }

    for button in [css(".views > :nth-child(2)"), css(".views > :nth-child(1)")] {
      tab.click(button)
      wait(2s)
      expect tab.attribute(button, "aria-pressed") == "true"
    }
  }
}

test "the list of other vases fits a phone, even with a long name" {
  tab = open_page()
  tab.resize(360, 700)
  tab.type("Name", "W".repeat(24))
  tab.visit(link_to(Design {}))
  tab.click("Craggy")
  tab.click("My other vases")
  items = tab.bounding_boxes(role(:menuitem))
  expect items.all(item => 0.0 <= item.x and item.x + item.width <= 360.0) and are_apart(items)
  expect not tab.overflows_horizontally(css("html"))
}

test "on a phone, the silhouette stays in view down to the last dial" {
  tab = open_page()
  tab.resize(390, 600)
  tab.scroll_by("Throat", 0.0, 2000.0)
  expect 0.0 <= tab.bounding_box(css("#portrait")).y < 100.0
}

test "a session of random steps breaks nothing" {
  set_time_limit(180s)
  open_page().run_random_steps(40)
}

test "the flower's controls and its steps fit a 320 px window" {
  design = Design { proportions: Proportions { height_mm: 100 }, holds_flower: true }
  tab = open_page(link_to(design))
  tab.resize(320, 700)
  for (step, parts) in [("Vase", "[role=switch], .slider, .slider > *"), ("Slices", "#well, li")] {
    tab.click(role(:tab, step))
    boxes = tab.bounding_boxes(css(parts))
    expect boxes.size > 8 and boxes.all(box => 0.0 <= box.x and box.x + box.width <= 320.0)
    expect not tab.overflows_horizontally(css("html"))
  }
}

test "the example in README.md runs as it's shown" {
  tab = open_page()
  tab.type("Name", "Ann")
  tab.click(role(:tab, "Second face"))
  tab.type("Name", "Bo")
  tab.click("Craggy")
  tab.click(role(:tab, "Vase"))
  tab.click("Hold a flower")
  expect reports(tab) == [
    "31 mm across at its narrowest. Ann’s faces moved 3.4 mm apart. Bo’s faces moved 8.4 mm apart.",
    "It can lean 32° without toppling.",
  ]
  tab.click(role(:tab, "Slices"))
  expect tab.texts(css("#totals, #well")) == [
    "60 slices make a stack 180 mm tall.",
    "Slices 27 to 60 make a well 17 mm wide and 102 mm deep. Cut the dowel to 78 mm.",
  ]
  drawing = saved_drawing(tab)
  expect drawing.pages.size == 15 and drawing.root.get("width") == "210mm"
  expect tab.downloads()[0].name == "vase-slices.svg"
}
