import test_tabs { BoundingBox, BrowserTab, css, role }
import ./design { Design, Person }
import ./dowel { Dowel }
import ./face { Face }
import ./looking { are_apart, canvas, is_inside }
import ./outline { HeightMm, Proportions }
import ./reading { corners, length }
import ./samples { link_to }
import ./sheets { Paper }
import ./visiting { hold_flower, open_page, open_slices, saved_drawing }
import ./well { Tube }

with test_tabs

fn open_design(design: Design) -> BrowserTab { open_slices(link_to(design)) }

fn measure(tab: BrowserTab, selector: Str, name: Str) -> F64 {
  (tab.attribute(css(selector), name) else "").to_float() else panic("that isn't a number")
}

test "the printout has every slice once, in order, with a hole and a mark" {
  tab = open_slices()
  expect tab.texts(css("#totals")) == ["60 slices make a stack 180 mm tall."]
  tab.type("Cardboard thickness", "3500")
  expect tab.texts(css("#totals")) == ["52 slices make a stack 182 mm tall."]
  tab.set_printing(true)
  expect not tab.is_visible("Print the sheets")
  expect tab.texts(css(".printout .cutout text")) == List.filled_by(52, i => "{i + 1}")
  for part in ["ellipse", "circle", "path"] {
    expect tab.count(css(".printout .cutout {part}")) == 52
  }
}

// At 180 mm, a unit is 0.18 mm. The frames are 55 units out, and the throats 279.8 and 289.8 more.
test "the first slice is the foot, and its mark runs along the first face's radius" {
  tab = open_slices()
  first = ".preview .cutout:first-of-type"
  radius = measure(tab, "{first} ellipse", "rx")
  expect radius.is_near(60.26, 0.02) and measure(tab, "{first} ellipse", "ry").is_near(62.06, 0.02)
  words = (tab.attribute(css("{first} path"), "d") else "").split(' ').list()
  expect words[1].to_float() == (13.0 + radius).round_to(3)
  expect words[3] == "H" and words[4].to_float() == (10.0 + 2.0 * radius).round_to(3)
}

test "a printed sheet is the size of its paper, and its ruler is 50 mm" {
  (paper, width) = each(("A4", 210.0), ("US Letter", 215.9))
  tab = open_slices()
  tab.click(paper)
  tab.set_printing(true)
  pixels_per_mm = 96.0 / 25.4
  expect tab.bounding_box(css(".printout svg:first-child")).width
    .is_near(width * pixels_per_mm, 0.1)
  expect tab.bounding_box(css(".printout svg:first-child .ruler")).width
    .is_near(50.0 * pixels_per_mm, 0.1)
}

test "the preview stays on a sheet when thicker cardboard leaves fewer of them" {
  tab = open_slices()
  expect tab.is_disabled("Previous sheet")
  while tab.is_enabled("Next sheet") { tab.click("Next sheet") }
  tab.type("Cardboard thickness", "6000")
  expect tab.is_disabled("Next sheet") and tab.texts(css(".preview .cutout text")).last() == "30"
}

const small_and_thick = Design { proportions: Proportions { height_mm: 100 }, thickness: 6000 }

test "the zoom buttons leave the last slice and the caption in view" {
  tab = open_design(small_and_thick)
  tab.resize(each(1280, 390), 800)
  expect tab.texts(css(".preview .chosen text")) == ["17"]
  for part in [".preview .chosen", ".preview .caption"] {
    box = tab.bounding_box(css(part))
    expect not tab.bounding_boxes(css(".preview button")).any(button => button.overlaps(box))
  }
}

test "nothing covers any of a whole sheet, on either paper in any window, and it still zooms" {
  set_time_limit(120s)
  tab = open_design(Design { ..small_and_thick, paper: each(Paper.all) })
  sheet = css(".preview .sheet")
  for width in [320, 390, 700, 1000, 1280] {
    tab.resize(width, 800)
    whole = tab.bounding_box(sheet)
    tab.click("Zoom in")
    expect tab.bounding_box(sheet).width.is_near(2.0 * whole.width, 0.1)
    tab.click("Show all")
    shown = tab.bounding_box(sheet)
    expect shown.width.is_near(whole.width, 0.1)
    expect is_inside(shown, tab.bounding_box(css(".zoomable-frame")))
    others = tab.bounding_boxes(css("button, input, p, h2, #sheet-number"))
    expect others.filter(other => other.overlaps(shown)) == []
  }
}

test "stacking up to a slice shows that much cardboard, and finds the slice on its sheet" {
  tab = open_slices()
  box = tab.bounding_box(canvas)
  (x, high, low) = (box.width / 2.0 - 25.0, 0.3 * box.height, 0.75 * box.height)
  expect tab.color_at(canvas, x, high).r > 120
  tab.type("Stack up to slice", "23")
  expect tab.color_at(canvas, x, high).r < 100 and tab.color_at(canvas, x, low).r > 120
  expect tab.texts(css(".preview .chosen text")) == ["23"]
}

test "the stack keeps within its slices as the cardboard changes" {
  tab = open_slices()
  tab.type("Cardboard thickness", "2000")
  expect tab.value("Stack up to slice") == "90"
  tab.type("Stack up to slice", "80")
  tab.type("Cardboard thickness", "6000")
  expect tab.value("Stack up to slice") == "30"
}

test "the SVG file has the same slices as the sheets, each once" {
  tab = open_slices()
  tab.click("Save as SVG")
  [file] = tab.downloads() else panic("one file was asked for")
  drawing = file.text()
  expect tab.texts(css("#sheet-number")) == ["Sheet 1 of 13"]
  expect file.name == "vase-slices.svg" and drawing.contains(`width="210mm" height="3861mm"`)
  expect drawing.contains(`viewBox="0 0 210 3861"`) and drawing.contains("translate(0 3564)")
  expect drawing.contains("For 3 mm cardboard · Sheet 13 of 13")

  cutouts = drawing.split_text("<ellipse").list()[1..]
  expect cutouts.size == 60
  for i, cutout in cutouts {
    expect cutout.contains("<circle")
      and cutout.contains(" H ")
      and cutout.contains(">{i + 1}</text>")
  }

  for name in ["cx", "cy", "rx", "ry"] {
    expect cutouts[0].contains(
      "{name}=\"{measure(tab, ".preview .cutout:first-of-type ellipse", name)}\""
    )
  }
}

// cutting_file.tests checks that what's in the file is right.
test "every printed slice has the edge, hole, mark and number that it has in the SVG file" {
  set_time_limit(120s)
  (holds_flower, width_tenths) = each((false, 60), (true, 60), (true, 80))
  dowel = Dowel { width_tenths }
  tab = open_design(Design { thickness: 6000, paper: :letter, holds_flower, dowel })
  pages = saved_drawing(tab).pages
  tab.set_printing(true)
  expect tab.count(css(".printout svg")) == pages.size and tab.count(css(".printout .cutout")) == 30
  for i, page in pages {
    sheet = ".printout svg:nth-of-type({i + 1})"
    expect tab.attribute(css(sheet), "viewBox") == "0 0 215.9 279.4"
    expect tab.attribute(css(sheet), "height") == "279.4mm"
    expect tab.texts(css("{sheet} text")) == page.pieces.map(it => it.number) + [page.caption]
    for place, piece in page.pieces {
      parts = [
        (piece.edge, "cx cy rx ry"),
        (piece.hole, "cx cy r"),
        (piece.mark, "d"),
        (piece.label, "x y font-size"),
      ]
      for (tag, names) in parts {
        printed = css("{sheet} .cutout:nth-of-type({place + 1}) {tag.name}")
        for name in names.split(' ') { expect tab.attribute(printed, name) == tag.get(name) }
      }
    }
  }
}

test "each printed number fits beside its hole, even with three digits on the thinnest neck" {
  person = Person { face: Face { nose_length: 50, nose_height: 50 } }
  proportions = Proportions { height_mm: 220, spacing: 0 }
  design = Design { first: person, second: person, proportions, thickness: 1000 }
  (holds_flower, neck) = each((false, 20.1), (true, 25.1))
  tab = open_design(Design { ..design, holds_flower, tube: Tube { width_mm: 10, length_mm: 150 } })
  tab.set_printing(true)
  edges = tab.bounding_boxes(css(".printout ellipse"))
  holes = tab.bounding_boxes(css(".printout circle"))
  numbers = tab.bounding_boxes(css(".printout .cutout text"))
  expect numbers.size == 220 and edges[99..].any(edge => edge.width < neck * 96.0 / 25.4)
  for i, number in numbers {
    expect edges[i].x < number.x and number.x + number.width < holes[i].x
    expect (number.y + number.height / 2.0).is_near(holes[i].y + holes[i].height / 2.0, 1.0)
  }
}

test "a thickness that's between the slider's steps is named as it is" {
  tab = open_design(Design { thickness: 1016 })
  expect tab.attribute("Cardboard thickness", "aria-valuetext") == "1.016 mm"
  expect tab.has_text(css(".preview .caption"), "For 1.016 mm cardboard")
}

// The balance is worked out for layers of the chosen thickness, with nothing above the last one.
test "the instructions allow for the paper in each layer, and leave no dowel standing out" {
  steps = open_slices().texts(css("ol li"))
  expect steps[0] == "Measure your cardboard with paper pasted on it, and set that thickness above."
  expect steps.last() == "Cut the dowel off level with the top and the bottom."
}

// In thousandths of the vase's height, the first faces are 77 from the axis at the nose, which is
// 441 up, and the foot reaches 335.
test "the stack has the outline of the faces that it's turned to" {
  tab = open_slices()
  tab.click("Hide faces")
  box = tab.bounding_box(canvas)
  unit = 0.7 * box.height / 1000.0
  for (out, up) in [(77.0, 441.0), (335.0, 25.0)] {
    (x, y) = (box.width / 2.0 - out * unit, 0.82 * box.height - up * unit)
    expect tab.color_at(canvas, x + 3.0, y).r > 120 and tab.color_at(canvas, x - 3.0, y).r < 100
  }
}

table Cut         | height: HeightMm | cardboard: Text | count: Int | advice: Text? {
  coarsest        | 100              | "6000"          | 17         | "2.2"
  short_just_over | 100              | "2300"          | 44         | "2.2"
  short_advised   | 100              | "2200"          | 46         | none
  first_design    | 180              | "3000"          | 60         | none
  first_advised   | 180              | "4000"          | 45         | none
  first_just_over | 180              | "4100"          | 44         | "4"
  tallest         | 220              | "5000"          | 44         | "4.9"
  even_fit        | 132              | "3000"          | 44         | "2.9"
  one_mm_more     | 133              | "3000"          | 45         | none
}

test "with fewer than 45 slices, a warning names the thickest cardboard that gives enough" {
  set_time_limit(120s)
  tab = open_page()
  for cut in Cut.all {
    tab.click(role(:tab, "Vase"))
    tab.type("Height", "{cut.height}")
    tab.click(role(:tab, "Slices"))
    tab.type("Cardboard thickness", cut.cardboard)
    expect tab.texts(css("#totals"))[0].starts_with("{cut.count} slices")
    warnings = tab.texts(css("#totals + #few-slices"))
    if cut.advice is some(advice) {
      expect warnings == [
        "With only {cut.count} slices, the lips may be lost. Cardboard of {advice} mm or thinner gives at least 45.",
      ]
    } else {
      expect warnings == []
    }
  }
}

test "the warning of too few slices changes nothing, and isn't printed or saved" {
  tab = open_design(small_and_thick)
  expect tab.screen().contains("lips may be lost") and tab.is_enabled("Print the sheets")
  expect tab.value("Cardboard thickness") == "6000" and tab.is_visible("A shared vase")
  expect saved_drawing(tab).pages.sum(page => page.pieces.size) == 17
  expect not tab.downloads()[0].text().contains("may be lost")
  tab.set_printing(true)
  expect tab.count(css(".printout .cutout")) == 17 and not tab.screen().contains("may be lost")
}

test "the well's slices, its size and the dowel's length are given next to the totals" {
  set_time_limit(120s)
  tab = open_slices()
  expect tab.count(css("#well")) == 0
  for (width, long, words) in [
    (16, 100, "27 to 60 make a well 17 mm wide and 102 mm deep. Cut the dowel to 78 mm."),
    (25, 87, "32 to 60 make a well 26 mm wide and 87 mm deep. Cut the dowel to 93 mm."),
    (25, 88, "31 to 60 make a well 26 mm wide and 90 mm deep. Cut the dowel to 90 mm."),
    (25, 150, "11 to 60 make a well 26 mm wide and 150 mm deep. Cut the dowel to 30 mm."),
    (10, 150, "11 to 60 make a well 11 mm wide and 150 mm deep. Cut the dowel to 30 mm."),
  ] {
    hold_flower(tab, width, long)
    tab.click(role(:tab, "Slices"))
    expect tab.texts(css("#totals + #well")) == ["Slices {words}"]
  }
}

// In the last case the well is 70.104 mm deep, the dowel 30.48 mm, and the tube is 29.896 mm over.
test "a tube that's longer than its well is said to stand out, and lengths are rounded up" {
  (thickness, words, warnings) = each(
    (
      3000,
      "11 to 34 make a well 17 mm wide and 72 mm deep. Cut the dowel to 30 mm. The tube stands 28 mm",
      1,
    ),
    (
      4000,
      "9 to 25 make a well 17 mm wide and 68 mm deep. Cut the dowel to 32 mm. The tube stands 32 mm",
      1,
    ),
    (
      1016,
      "31 to 99 make a well 17 mm wide and 70.2 mm deep. Cut the dowel to 30.5 mm. The tube stands 29.9 mm",
      0,
    ),
  )
  tab = open_design(Design {
    proportions: Proportions { height_mm: 100 },
    thickness,
    holds_flower: true,
  })

  expect tab.texts(css("#well")) == ["Slices {words} above the top slice."]
  expect tab.count(css("#few-slices")) == warnings
}

test "the steps say which slices go on the dowel, and to leave the tube loose" {
  dowel = "on a wooden dowel 6 mm wide, with 1 at the bottom. Line up the pencil marks, and glue."
  expect open_slices().texts(css("ol li"))[4] == "Thread them {dowel}"
  expect open_design(Design { holds_flower: true }).texts(css("ol li"))[4..] == [
    "Thread slices 1 to 26 {dowel}",
    "Cut the dowel off level with the top of slice 26, and with the bottom.",
    "Stand the tube on slice 26. Line up slices 27 to 60 around it by their marks, and glue them to the stack. Don’t glue the tube in.",
    "Tape a loop of thread to the tube, and lift it out by that to fill it.",
  ]
}

test "a tube that stands less than 10 mm above the top slice is lifted by a loop of thread" {
  by_thread = "Tape a loop of thread to the tube, and lift it out by that to fill it."
  tab = open_page()
  for (height, long, ending, last_step) in [
    (180, 100, "Cut the dowel to 78 mm.", by_thread),
    (120, 100, "stands 10 mm above the top slice.", "Lift the tube out to fill it."),
    (120, 99, "stands 9 mm above the top slice.", by_thread),
    (120, 90, "Cut the dowel to 30 mm.", by_thread),
  ] {
    hold_flower(tab, 16, long)
    tab.type("Height", "{height}")
    tab.click(role(:tab, "Slices"))
    expect tab.texts(css("#well"))[0].ends_with(ending)
    expect tab.texts(css("ol li"))[7..] == [last_step]
  }
}

test "the SVG file has the dowel's hole up to the floor, and the well's from there" {
  pieces = saved_drawing(open_design(Design { holds_flower: true })).pieces()
  expect pieces.map(it => length(it.hole, "r")) == List.filled(26, 3.0) + List.filled(34, 8.5)
  for piece in pieces[26..] {
    expect corners(piece.mark)[0].0.is_near(length(piece.hole, "cx") + 8.5, 1e-9)
  }
}

test "the widest vase's slices are inside the margins, and no number touches a hole or an edge" {
  person = Person { face: Face { forehead: -50, throat: -50, nose_bridge: 50, nose_length: 50 } }
  tab = open_design(Design {
    first: person,
    second: person,
    proportions: Proportions { height_mm: 220, spacing: 0 },
    thickness: 6000,
    paper: each(Paper.all),
    holds_flower: true,
    tube: Tube { width_mm: 25, length_mm: 150 },
  })

  expect tab.has_text(css("#well"), "Slices 13 to 37 make a well")
  tab.set_printing(true)
  margin = 9.8 * 96.0 / 25.4  // Half of a line's width may be in the margin.
  insides = tab.bounding_boxes(css(".printout svg")).map(it => BoundingBox {
    x: it.x + margin,
    y: it.y + margin,
    width: it.width - 2.0 * margin,
    height: it.height - 2.0 * margin,
  })

  edges = tab.bounding_boxes(css(".printout ellipse"))
  holes = tab.bounding_boxes(css(".printout circle"))
  numbers = tab.bounding_boxes(css(".printout .cutout text"))
  expect edges.size == 37 and edges.all(edge => insides.any(inside => is_inside(edge, inside)))
  for i, number in numbers {
    (across, down) = (edges[i].width / 2.0, edges[i].height / 2.0)
    expect ((edges[i].x + across - number.x) / across).hypot(number.height / 2.0 / down) < 1.0
    expect number.x + number.width < holes[i].x
  }
}

test "the dowel's slider is under the cardboard's, starts at 6 mm, and fits a narrow window" {
  tab = open_slices()
  expect tab.texts(css(".sliders .slider span"))[..4]
    == ["Cardboard thickness", "3 mm", "Dowel width", "6 mm"]
  expect ["min", "max", "step"].map(name => tab.attribute("Dowel width", name) else "")
    == ["30", "130", "1"]
  tab.type("Dowel width", "129")
  tab.resize(320, 800)
  parts = tab.bounding_boxes(css(".sliders .slider:nth-child(2) > *"))
  expect parts.size == 3 and parts.all(it => 0.0 <= it.x and it.x + it.width <= 320.0)
  expect are_apart(parts) and not tab.overflows_horizontally(css("html"))
}

test "the dowel's width is on its slider, in the steps, and in every hole and mark, but moves no edge" {
  set_time_limit(120s)
  (tenths, reading, radius) = each(("80", "8 mm", 4.0), ("64", "6.4 mm", 3.2), ("30", "3 mm", 1.5))
  tab = open_slices()
  edges = saved_drawing(tab).pieces().map(it => it.edge)
  tab.type("Dowel width", tenths)
  expect tab.texts(css(".sliders .reading"))[1] == reading
  expect tab.texts(css("ol li"))[4]
    == "Thread them on a wooden dowel {reading} wide, with 1 at the bottom. Line up the pencil marks, and glue."

  drawing = saved_drawing(tab)
  expect drawing.pages.size == 13 and edges.size == 60
  expect drawing.pieces().map(it => it.edge) == edges
  for piece in drawing.pieces() {
    expect length(piece.hole, "r") == radius
    expect corners(piece.mark)[0].0.is_near(length(piece.hole, "cx") + radius, 1e-9)
  }

  expect measure(tab, ".preview .cutout:first-of-type circle", "r") == radius
  expect tab.texts(css("#neck p")) == ["27.7 mm across at its narrowest."]
  expect tab.texts(css("#foot p")) == ["It can lean 35° without toppling."]
  tab.set_printing(true)
  expect tab.count(css(".printout circle[r='{radius}']")) == 60
}

test "a well keeps the tube's hole on another dowel" {
  tab = open_design(Design { holds_flower: true })
  tab.type("Dowel width", "80")
  pieces = saved_drawing(tab).pieces()
  expect pieces.map(it => length(it.hole, "r")) == List.filled(26, 4.0) + List.filled(34, 8.5)
  expect tab.texts(css("#well"))
    == ["Slices 27 to 60 make a well 17 mm wide and 102 mm deep. Cut the dowel to 78 mm."]
  expect tab.texts(css("ol li"))[4]
    .starts_with("Thread slices 1 to 26 on a wooden dowel 8 mm wide,")
}
