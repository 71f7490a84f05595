# A Vase Between Faces

This web page makes a keepsake for two people. You dial in their profiles, and it builds a vase whose
outline shows one pair of faces, and then the other a quarter turn later. You can save a picture of it,
a film of one turn, and outlines for stacking it from slices of cardboard.

It's written in Stet, whose pages are experimental, and it has only been tried in Chromium.

    stet run --watch    # serves the page, and prints its address
    stet test           # runs the tests, which need Chromium
    stet test --scripts # also plays a saved film back, which needs Python
    stet prove          # proves the claims

## An example

1. Run `stet run --watch`, and open http://127.0.0.1:8080 in a browser that has no vase saved yet.
2. Type Ann under "Name". Open the "Second face" tab, type Bo, and press "Craggy". For a real likeness,
   you would move the dials or drag the dots, perhaps over a photo taken from the side.
3. Open the "Vase" tab, and switch on "Hold a flower", which sinks a glass test tube into the vase. The
   faces make room for it, and the page says:

   > 31 mm across at its narrowest. Ann’s faces moved 3.4 mm apart. Bo’s faces moved 8.4 mm apart.
   >
   > It can lean 32° without toppling.

4. Open the "Slices" tab, which says:

   > 60 slices make a stack 180 mm tall.
   >
   > Slices 27 to 60 make a well 17 mm wide and 102 mm deep. Cut the dowel to 78 mm.

5. Press "Save as SVG". You get vase-slices.svg, which has 15 sheets of A4. The steps under "To build
   it" say how to cut the slices out, thread them on a wooden dowel and glue them.

## Rules that must always hold

Cut across at any height, the vase is an ellipse, and each profile sets one of its radii. The marked
angles are 0° and 180° for the first face, and 90° and 270° for the second. The *well* is the tube's
hole, and its *floor* is the top of the slice that the tube stands on. A *wall* is the cardboard round
a hole.

### Proved, for every design

- **The faces keep their shape.** Each profile lies along its own radius, to scale and within a micron,
  and the rim goes straight up from the foreheads. At each mark, the camera is turned by that angle and
  is level, except that it looks down on a stack that's only partly built.
- **The vase is solid enough.** It and its slices are at least 20 mm across, and every hole has a wall
  of at least 7 mm. The slice under a well is at least 14 mm wider than the well. So each slice meets
  the one below over a ring at least 7 mm wide, part of which may be the dowel's end.
- **Faces move apart only to make that room,** and no further. Each pair moves by itself. The dowel ends
  at a well's floor, and needs no room above it.
- **The foot is steady.** Its narrower radius is at least 43% of the height of the center of gravity,
  for the smooth vase and for its stack, with any well empty or holding a full tube. With a dowel over
  6 mm, the stack also meets 42.5%, both on hardwood and with no dowel in its holes. A full tube counts
  as a cylinder eight times as dense as the cardboard, and hardwood as six times as dense.
- **Such a foot is always found.** It's widened only if it must be, by the fewest whole millimeters, and
  only where it's too narrow. It never overhangs or touches a face.
- **Every layer has exactly one slice,** numbered from 1, with the vase's shape at the middle of as much
  of the layer as the vase fills. Each has a mark from its hole to its edge, along the first face's
  radius, and room on the other side for a number at least 3.5 mm in size.
- **The holes fit.** A slice on the dowel has a hole of exactly the dowel's width. There's a well exactly
  when "Hold a flower" is on. It's 1 mm wider than the tube, and takes the fewest top slices that add up
  to the tube's length. But at least 30 mm of slices stay below it, so the tube may stick out.
- **The sheets can be cut out.** They hold each slice once, in order, inside the margins and at least
  3 mm from any other. No sheet is blank.
- **None of your vases is lost.** Taking up a link's vase keeps every kept vase in its place, and puts
  the open one on top, unless it's the untouched one that the page starts with. Opening a kept vase
  also loses no design but that untouched one, though its exact copies leave the menu with it. Removing
  a kept vase removes it alone.
- **Damage to one saved vase costs no other.** Once the saved text has been split into vases, every one
  that could be read is kept, in its order, and the open one stays open unless it's damaged.

The proofs start at a profile, and stop at the camera, the sheets' measurements and the list of saved
vases. They assume that the dials give a profile without a panic. They take the curve of the foot, the
margins and the 3 mm between slices from the code, so only tests would notice if one of those changed.

### Only tested

- **The page does what those proofs describe.** That covers turning the dials into a profile, resting
  exactly on a mark, every picture and sentence, and the SVG file and the printout at their true size.
  It also covers saving, links, Undo, and splitting and reading damaged text.
- **The vase can lean 23°,** which is what the slopes above are for. The 43% has enough to spare for a
  dowel of up to 6 mm. The page reports the least angle of the smooth vase and its stack, empty or full.
- **Scrolling never changes a design.** A finger sets a slider when it lifts without having scrolled, or
  once it has gone over 16 px further sideways than up or down. It has to go that far to turn the vase
  too. A tap that stops a coasting page sets nothing. Touch was emulated, with no real phone, and a real
  coasting page was only tried by hand.
- **A traced photo is never saved or sent,** so it doesn't outlast a reload.

## Other rules

These are only tested, except where they say otherwise.

- **Sizes.** A vase is 100 to 220 mm tall, so that its widest slice fits on A4 or Letter. The cardboard is
  1 to 6 mm thick, and the dowel is 3 to 13 mm wide, in tenths. The tube is 10 to 25 mm wide outside and
  50 to 150 mm long, in whole millimeters. While it's off, its sizes are remembered and change nothing.
- **Saving.** The design is kept in the browser, and is the same in every tab. It outlasts a crash, which
  was only tried by hand. Undo and Redo last until a reload, or until another tab saves. A drag, a tap
  on a slider and removing a kept vase are each one step.
- **Links.** "Copy link" puts the whole design, with its names, in a link. Opening one leaves your own
  design alone. Changing its vase takes it up as yours, and your old ones are under "My other vases".
  One Undo takes back the change, and another puts your vases back as they were. A link with a size out
  of range is damaged, even if its tube is off. Older links and saved vases open with no flower and a
  6 mm dowel.
- **"My other vases"** shows each vase's two profiles and a button that removes it, which the arrow keys
  reach too. It goes when its last vase does. Lines that would read the same, however a space or an accent
  was typed, end in " (2)", " (3)" and so on below the top one. It's proved that no two lines that are
  found to read the same share a number.
- **Damaged storage** raises a notice that stays until it's dismissed, and the text is left as it is
  until the next change, which saves only the readable vases. If the open vase is damaged, the page starts
  a new one. If none can be read, or the text isn't JSON, another notice says so. That one leaves off "so
  this is a new one" if the page shows a link's vase, or one that an earlier version saved.
- **Reported lengths** are rounded up to 0.1 mm, but for the cardboard's thickness. It's proved that the
  vase's narrowest and widest places are measured exactly before that.
- **With fewer than 45 slices,** the Slices tab warns that the lips may be lost, and names the thickest
  cardboard, in tenths of a millimeter, that gives 45. When to warn and that figure are proved. The
  warning changes nothing, and isn't on the sheets.
- **The last building step** says to lift the tube by a loop of thread, unless it stands at least 10 mm
  above the top slice. That comparison is proved.
- **The pictures** have no perspective, and never show the tube. The stack shows the well's hole, and the
  dowel to scale. The latest slice's number is in front of the dowel, or beside a well or a dowel that
  would cover it, away from the mark. The film is one whole turn from the first mark, with no blank frame.
- **A photo** can be moved by dragging or by the arrow keys, with Shift for long steps.
- **From 320 px up,** the picture's buttons are wholly inside it, a name that doesn't fit ends in "…", and
  no button covers a previewed sheet.

## Before you build one

- **Nobody has built one yet.** The 20 mm, the 7 mm and the 23° are untried, and nothing checks the glue.
- **The flower isn't counted,** so a tall or heavy one can still tip the vase. Nor is the glue's weight.
- The vase is weighed as if it were solid and of one material, though its picture shows a hollow mouth.
- The angle on the page counts the dowel as cardboard. On hardwood, a stack may lean about 1° less at
  6 mm, and 2.5° less at 13 mm. Cut the dowel off level, and use nothing heavier than wood.
- Count any paper that you'll paste on in the cardboard's thickness. The sheets' caption names that
  thickness, but not the dowel's width.
- The stack follows the vase in steps, and may be taller by less than one slice. The two share a shape,
  so the cardboard and a dowel over 6 mm can change the glazed vase's foot, and move its faces too.
- That 45 slices nearly always keep the lips is the owner's finding, and isn't checked.

## The code

It's all in site/src.

- **The rules** have no vars or views. A `face` becomes a `profile` through `pegs`, and then an `outline`.
  `vase` joins two of those to a `plan`, which has the proportions, the cardboard, the `dowel` and the
  `well`. `holes` says what room the faces must leave, and `foot` finds a foot that `balance` accepts.
  From a vase come its `measures`, the warning in `lips`, and `slices`, `sheets`, `cutouts` and
  `cutting_file`. `shelf` holds the saved designs, `labels` names them, and `links` encodes one.
- **The state** is in `workshop`, which has the design. Each change goes through `history`, which is Undo,
  to `saving`. `sharing` has a link's vase, `viewing` has the `turntable`, and `photos` has the photos.
- **The pictures** are put together in `scene`, with a camera from `framing`. `kiln` paints the glaze a
  pixel at a time, as Wasm, by the light from `shading`, and `stack` draws the cardboard.
- **The views** start at `app`, and `notices` raises the warnings about links and storage. Every slider is
  a `slider.Track`, and `finger` decides when a touch sets it.
- **The tests** are in a .tests file named for what they test. They share `samples` to start from,
  `visiting` to work the page, `looking` to read it, and `reading` to read the SVG file. A spec function
  or a test's model repeats the code's figures on purpose, so that one slip can't change both.

The page uses Stet's look, tabs, menus, toasts, shortcuts, icons, uploads, undo, gestures and
zoomable. It leaves zoomable's cropper, because a traced photo has to be turned and flipped under dots
that stay where they are. It leaves panes, since its two columns become one on a phone, and tooltips,
since its buttons have words on them or are plain signs, such as an arrow or a trash can.
