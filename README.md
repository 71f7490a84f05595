# A Vase Between Faces

Dial in two profiles, and get a vase whose outline shows one pair of faces, and then the other a
quarter turn later. It's a web page written in Stet. Stet's pages are experimental, and this one has
only been tried in Chromium.

    stet run --watch    # serves the page, and prints its address
    stet test           # runs the tests, which need Chromium
    stet test --scripts # also plays a saved film back, which needs Python
    stet prove          # proves the claims

## Using it

1. **Shape each face.** Start from a preset, and drag the dots or move the dials. To get a likeness,
   trace a photo taken from the side. Drag that into place, or use the arrow keys, with Shift for
   long steps. The photo is never saved or sent.
2. **Finish the vase.** Choose its glaze, its height and the space between the faces. Switch on "Hold
   a flower" to sink a glass test tube into it, for water. Save a picture of both pairs, or a film of
   one turn. Drag the vase to turn it, and hide the faces to see whether a friend can find them.
3. **Build it.** Set your cardboard's thickness, counting any paper that you'll paste on it, and your
   wooden dowel's width. Print the sheets or save them as one SVG file. Cut out the slices, thread
   them on the dowel, line up their marks, and cut the dowel off level. With a tube, only the lower
   slices go on the dowel. Line up the rest around the tube without gluing it in, and lift it out to
   fill it.

The design is kept in the browser, even through a crash, and has Undo and Redo until the page is
reloaded. "Copy link" puts all of it, with the names, in a link. Opening someone's link leaves your
own design alone. If you change a link's vase, it becomes yours, and every vase that you had is kept
under "My other vases", even one that's just like the link's. The one that was open goes on top,
unless it's the untouched one that the page starts with. One Undo takes back the change, and another
puts your vases back as they were.

Each line of that menu shows its vase's two profiles. Where lines would read the same, those below the
top one end in " (2)", " (3)" and so on. Names that differ only in how a space or an
accent was typed read the same. Each line has a button that removes it, which the arrow keys reach
too. That removes it alone, in every tab, and is one step for Undo. The menu goes when its last vase
does.

If some of the saved vases are damaged, all the rest are still there, in their order. If the open one
is damaged, the page starts a new one. A notice says that some couldn't be read, until it's dismissed.
Opening the page leaves the saved text as it is, and the next change saves only the readable vases.

If none can be read, or the text isn't JSON and so the vases can't be told apart, another notice says
so, and the text is again left as it is. That notice leaves off "so this is a new one" if the page
shows a link's vase, or one that an earlier version saved.

## Its rules

- The neck is at least 20 mm across, and the vase can lean 23°. Nobody has yet built one to try them.
- The dowel is 3 to 13 mm wide, in tenths of a millimeter, and that's part of the design. Older links
  and saved vases open at 6 mm. A link with a width out of range is damaged.
- Each slice on the dowel has a hole of exactly that width, and its mark starts there. The picture of
  the stack shows the dowel to scale, with the latest slice's number in front of it, or beside it if
  it would be covered there. The sheets' caption doesn't name the dowel.
- Every hole has at least 7 mm of cardboard all round it. So wherever a dowel over 6 mm runs, the
  vase is at least 14 mm wider than the dowel, and the faces move apart if they must.
- Every slice rests on the one below, or on the dowel's end, over a ring that's at least 7 mm wide.
- The dowel is wood, and the foot doesn't allow for a heavier one. A dowel over 6 mm gets a wider foot
  if its weight, or its holes with no dowel in them, would keep the stack from leaning 23°.
- The glazed vase shares the stack's foot, so that the two look alike.
- The film is one whole turn. Its first frame shows the vase at its first mark, and no frame is blank.
  That's tested on the frames that Chromium shows when it plays one.
- A traced photo doesn't outlast a reload, so that none is left on the device.
- With fewer than 45 slices, the Slices tab warns that the lips may be lost. It names the thickest
  cardboard, in whole tenths of a millimeter, that gives at least 45 at that height. That's only
  advice: it changes nothing, stops nothing, and isn't on the sheets.
- From 320 px up, the picture's buttons are wholly inside it, and a name that doesn't fit ends in "…".
  No button covers a previewed sheet.
- Scrolling never changes a design. A finger sets a slider when it lifts without having scrolled, or
  once it has gone over 16 px further sideways than up or down, and either is one step for Undo. It
  has to go that far to turn the vase too. That's only tested, with emulated touch and no real phone.
  A tap that stops a coasting page sets nothing, which was only tried by hand, in the same way.

With "Hold a flower" on, it has these too. With it off, the tube changes nothing.

- **The tube** is 10 to 25 mm wide outside, and 50 to 150 mm long, in whole millimeters. The switch and
  both sizes are part of the design, and switching off remembers the sizes. Older links and saved
  vases open with it off. A link with a size out of range is damaged, even if its switch is off.
- **The well** is a round hole, 1 mm wider than the tube, in the fewest top slices that add up to the
  tube's length. But at least 30 mm of slices stay below, on the dowel. The tube stands on those, which
  are the well's floor, and may stick out. Unless it stands at least 10 mm above the top slice, the
  last step says to lift it out by a loop of thread.
- **The wall** is at least 7 mm thick all round the hole, at every height from the floor up. The faces
  move apart for it as they do for the neck. Above the floor, the dowel needs no room, even if it's
  wider than the well.
- **The slice that the tube stands on** is at least 14 mm wider than the well's hole, both ways, and the
  faces move apart for that too. Below it, the neck only needs its 20 mm and the dowel's 7 mm.
- **The foot** is steady for the smooth, solid vase, for the stack with its well empty, and for the
  stack with a full tube. That counts as a cylinder of the tube's width and whole length, eight times
  as dense as the cardboard. The page reports the least of the three angles. **The flower isn't
  counted,** so a tall or heavy one can still tip the vase.
- **A well slice** has its mark from the hole to the edge, and its number on the other side, at least
  3.5 mm in size. The picture of the stack shows the hole, with the number beside it and away from
  the mark, and a dowel that ends at the floor. No picture shows the tube.

Cut across at any height, the vase is an ellipse. One profile sets one of its radii, and the other
profile sets the other. So the marked angles are 0° and 180° for the first face, and 90° and 270° for
the second. The camera has no perspective, and is level at each mark, except that it looks down on a
stack that's only partly built.

| Rule | Proved, for every design | Only tested |
|-|-|-|
| At each mark, the outline follows the chosen profile. | Each person's profile is along their own radius, row for row, to scale and within a micron. At each mark, the camera is level and turned by that angle, and the turntable names the right person. | Drawing a curve from the dials, coming to rest exactly on a mark, which radius the camera then sees, and the painted pixels of the vase and the stack. |
| The neck is solid. | The vase and its slices are at least 20 mm across at every height, measured outside. Its narrowest and widest places are measured exactly. | Rounding those figures up to 0.1 mm, and showing them. |
| The holes fit the dowel. | Every slice on the dowel has a hole of exactly the chosen width. Wherever the dowel runs, the vase and each of its slices have at least 7 mm all round it. | The slider, the step that names the width, and the dowel's picture. That the width is saved, linked and undone, and that 6 mm gives the SVG files that there were before. |
| The well fits its tube. | There's a well exactly when the switch is on. Every slice above its floor has a hole 1 mm wider than the tube. It has no slice to spare, and leaves at least 30 mm below. It's shallower than the tube only if one more slice would leave less than that. The tube counts as easy to grip exactly when it stands at least 10 mm above the top slice. | The sentences and steps that describe it, and its picture. That the tube is saved, linked and undone, and that switching it off gives the SVG file that there was before. |
| The well has a wall. | Above the floor, the vase and each of its slices have at least 7 mm all round the hole. | Drawing the slices from those measurements. |
| The stack holds together. | Each slice meets the one below over a ring at least 7 mm wide, from its own hole outward. Where the dowel is wider than the well, part of that ring may be the dowel's end. | Drawing the slices from those measurements. Nothing checks how strong the glue is. |
| Faces move apart, and aren't reshaped. | A whole face moves by one distance, and no further than it must. It moves only if the neck would be under 20 mm, the wall round a well or the dowel under 7 mm, or the slice under a well less than 14 mm wider than its hole. Each pair moves by itself. | The report of how far. |
| The foot is steady. | For both the smooth vase and the stack of its slices, the foot's narrower radius is at least 43% of the height of the center of gravity. A stack with a well meets that both empty and with a full tube. With a dowel over 6 mm, the stack also meets 42.5%, both with nothing in the dowel's holes and on wood that's six times as dense as the cardboard. Such a foot is found for any two profiles and any dowel, with any tube or none. | That those figures allow a lean of 23°, that the 43% has enough to spare for a dowel of up to 6 mm or its empty holes, and the angle on the page. |
| The foot and the rim add no more than they must. | A foot is widened only if the vase or its stack falls short of those figures, and by the fewest whole millimeters that will do. It spreads only where it's too narrow, never overhangs and never touches a face. The rim goes straight up from the foreheads. | The curve of the foot's slope, which the proof takes from the code, and the report of how much wider. |
| Every layer has exactly one numbered slice, with an alignment mark. | Every height is in exactly one slice, which has the vase's shape at the middle of its layer, not counting any part above the rim. The sheets hold each slice once, numbered in order from 1. Each has the dowel's hole or the well's, a mark from there to its edge along the first face's radius, and room for its number on the other side. | Drawing them from those measurements, on the screen, on paper and in the SVG file, and that real digits fit that room. |
| The sheets can be cut out. | Each slice is placed once, inside a sheet's margins, and at least 3 mm from any other. No sheet is blank. | That the sheets come out at their true size. |
| Taking up another vase loses none of your own. | Taking up a link's vase leaves every kept vase in its place, and puts the open one on top, unless it's the untouched one that the page starts with. After opening a kept vase, you still have every design that you had, except that untouched one, though copies of the one that you opened leave the menu with it. | That changing a link's vase takes it up first, Undo, and that your vases are saved. Surviving a crash was tried only by hand. |
| Damage to one saved vase costs no other. | Once damaged text has been split into vases, every one that could be read is kept, in its order, and the open one stays open unless it's damaged. The text is given up on only if none of them could be read. | Splitting the saved text into vases and reading each, the notice, and what's then saved. |
| Removing a kept vase removes it alone. | The vase that's open, and all the others in their order, stay as they were. | That each button removes its own line, and Undo, Redo, reloads and other tabs. |
| Kept vases can be told apart. | Lines of the menu that are found to read the same are numbered from the top, and no two of them share a number. | Finding which read the same, writing their numbers, and the pictures. |
| Too few slices get a warning. | There's advice exactly when there are fewer than 45 slices. It's in whole tenths of a millimeter. At that height, that cardboard or any thinner gives at least 45, and a tenth more doesn't. | Showing it, and its words. That 45 slices nearly always keep the lips is the owner's finding, and isn't checked. |

The proofs start at a profile, and stop at the camera and at the sheets' measurements. They assume
that the dials give a profile without a panic. That's only tested, and so is the page's passing of
the chosen design from one step to the next. The proofs also take the 43%, the margins and the 3 mm
between slices from the code, so only tests would notice if one of those figures changed.

Balance is worked out as if the vase were solid and all of one material, though the glazed picture
shows a hollow mouth. A stack's well, its tube and a dowel over 6 mm are allowed for, but the flower and
the glue aren't. The angle on the page counts any dowel as cardboard. So on a hardwood dowel, six times
as dense, a stack may lean less than the page says: by about 1° at 6 mm, and 2.5° at 13 mm. It's tested
that it still leans 23°, if the dowel is cut off level.

A vase is 100 to 220 mm tall, so that its widest slice always fits on A4 or Letter.

The cardboard stack follows the vase in steps, and may be taller by less than one slice. The two share
a foot, so changing the cardboard can change the glazed vase's foot too. It also moves a well's floor,
and so can change how far the faces move apart. A dowel over 6 mm can change the glazed vase's foot
and move its faces too. The page reports the least angle that either can lean.

## The code

It's all in site/src.

- **The rules** have no vars or views. They run from `face` through `pegs`, `profile` and `outline`
  to `vase`, which uses `balance`, `layers`, `dowel` and `well`, and then on to `slices`, `sheets`
  and `cutouts`. `lips` warns of too few slices, and `turntable` and `framing` aim the camera. `shelf`
  holds the designs that are saved, and `labels` names them.
- **The pictures** are put together in `scene`. `kiln` shades the glaze a pixel at a time, as Wasm,
  for a 2D canvas, and `stack` draws the cardboard.
- **The state** is in `workshop` for the design, `viewing` for the turntable, and `photos`.
- **The views** start at `app`. Every slider is a `slider.Track`, which lets a finger scroll past it.

The page uses Stet's look, tabs, menus, toasts, shortcuts, icons, uploads, undo, gestures and
zoomable. It leaves zoomable's cropper, because a traced photo has to be turned and flipped under dots
that stay where they are. It leaves panes, since its two columns become one on a phone, and tooltips,
since its buttons have words on them or are plain signs, such as an arrow or a trash can.
