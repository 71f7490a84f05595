# Reviews

## 2027-01-08, of f41d531

One bug was found. The program wasn't changed.

### What was tried

All of it was on the built site, in Chromium.

- 600 designs, many with dials at their ends, against a separate model. Every printed edge, hole, mark,
  number, margin and gap agreed with it, and so did the reports, the well's slices and the last step.
- Searches of that model for the least lean, the most overstated angle and the weakest joint. No stack
  leaned under 23° on a dowel of up to 6 mm. The least was 23.08°.
- Printing to PDF on both papers, in dark mode and from a 320 px window. Each sheet was one page, up to
  the 105 of a 220 mm vase in 1 mm cardboard. Saving the SVG file, the picture and the film.
- Changing a shared vase by a drag and by typing, the same link twice, Undo and Redo across those, and
  removing a kept vase. Two tabs, a frozen tab, Back to a cached page, a crash, and full or damaged storage.
- Damaged links, names with markup, emoji and Arabic, and a photo that isn't a picture.

### Bugs

**1. With a well, the top of the vase can have nothing to be glued to.**

- **Input.** In a fresh browser, start both faces from Even. Give each Brow height -50, Nose root -50,
  and Nose bridge, Nose length, Nose height and Nose tilt +50. Set the height to 113 mm, the cardboard
  to 5.8 mm, and switch on "Hold a flower" with a tube 25 mm wide and 52 mm long.
- **The right answer** is slices that stack into one vase, with the well's lowest slice resting on the
  one below. SPEC.md asks for a solid neck, and for outlines that the vase can be stacked from.
- **What it did.** In the SVG file, slice 11 is a disc 24.3 mm across, and slice 12 has a hole 26 mm
  across. They don't touch, and the dowel ends at 11. So slices 12 to 20 slip down over 11 and 10, and
  the vase is in two pieces. Even the 25 mm tube is wider than its floor. The page says "Solid neck",
  "It can lean 30°" and "Stand the tube on slice 11. Line up slices 12 to 20 around it by their marks,
  and glue them to the stack." Its only warning is about the lips.
- **How far it goes.** It takes two steep noses to part the slices, but milder faces get a thin joint.
  These have both faces alike, no space between them, 6 mm cardboard and a tube 25 mm wide:

  | Faces | Height | Tube length | The two slices overlap by |
  |-|-|-|-|
  | Even, with Nose length and Nose tilt +50 | 179 mm | 84 mm | 2.4 mm all round |
  | Craggy | 119 mm | 54 mm | 3.1 mm all round |

  By the model, the first input's faces can also part in 5 mm cardboard, and overlap by as little as
  1.4 mm in 3 mm cardboard.

### For the owner to decide

README.md names the first three as gaps. The leans are worked out, and nothing was built.

- **Should the page say how much a flower takes off the lean?** Take the first design at 100 mm, with the
  16 by 100 mm tube. The page says 32°. A 25 g flower whose weight is 280 mm above the floor makes that
  about 15°, if the cardboard weighs an eighth as much as water. At 180 mm, 34° becomes about 25°. The
  Vase tab says that the flower isn't counted, but "Steady foot" gives its angle with no such word.
- **Should the angle count the dowel?** The worst stack found, on 13 mm hardwood, leans 42.6° where the
  page says 45°. On 6 mm it's about a degree. Those stacks are far from 23°, so the risk is small.
- **Should the vases that can still be read be kept?** With one bad number in one of six saved vases,
  none of the six opens. The first change after that replaces them all. Their text is copied to another
  key in the browser, but the page has no way to open it, and the notice doesn't warn of this.
- **How wide must the joint in bug 1 be?** The well's wall is 7 mm, but no rule covers what it rests on.

## 2027-01-08, of 23f4100

Two more bugs were found, the second a small one. The program wasn't changed, so the bug above is still
there. As the issue asked, README.md's list of what's proved wasn't checked again.

### What was tried

All of it was on the built site, in Chromium. Touch was emulated, and no real phone was used.

- The glazed picture of 60 designs, many with dials at their ends, against a separate model of the
  profiles. At all four marks, in six windows from 320 to 2,560 px, both edges were within a pixel.
- Scrolling and turning the sheets by touch. Double clicks in the menu, a drag that leaves the portrait,
  Ctrl+Z in and out of a name, typing through a Japanese input method, and 500 random clicks, drags and keys.
- Back to a page that wasn't cached, a restored browser session, the site in a subfolder, and opening
  your own link. A shelf of 300 vases, whose menu opened in 0.35 s.
- Photos that are stored sideways, of 108 megapixels or one pixel tall, and the same photo twice.
- Playing the film back, and changing the glaze while filming. Memory didn't build up over 400 changes
  of tab and nearly three minutes of spinning.
- The parting of the lips at 45 slices or more, in the model and then on the sheets.

### Bugs

**1. On a phone, scrolling the page changes the design, and saves it.**

- **Input.** In a fresh browser with a 390 by 800 px touch screen, open the Slices tab. Put a finger on
  the track of "Dowel width", three quarters of the way along and well clear of its knob. Swipe straight
  up by 150 px, to scroll down to "Save as SVG", and save.
- **The right answer** is that the page scrolls, and the holes stay 6 mm wide. Nobody chose another dowel.
- **What it did.** The page scrolled, and the dowel became 10.6 mm, with no notice. Every hole in the SVG
  file was 10.6 mm wide, so the slices would be loose on the 6 mm dowel, which is what centers them.
- **How far it goes.** The same swipe took the cardboard from 3 to 4.8 mm, the height from 180 to 129 mm,
  and Nose length from +25 to -38. On a shared vase, it changed the nose and took the vase up, so that
  "A shared vase" and the link's address were gone. Undo takes a swipe back if it's noticed before a reload.
- **It's easy to do.** On a face's tab, the sliders take up 46% of the height of the dials' column, and a
  swipe on the portrait beside them doesn't scroll. A plain slider on an empty page does the same in
  this Chromium.

**2. The saved film starts with an empty frame.**

- **Input.** On the Vase tab, press "Film a turn", and open vase.webm in a video player on a web page.
- **The right answer** is a film that starts on the vase, since a player shows the first frame until
  it's started.
- **What it did.** In three films of three, the first frame was clear, with no vase or room in it, and
  lasted about 0.2 s. The rest of the film that was looked through was right.

### For the owner to decide

- **Should changing your own link keep the vase that you had?** Make a vase, copy its link, and open that
  in the same browser. The page says "A shared vase" and offers "Back to mine". Choose Craggy, and reload.
  There's no "My other vases", and only the link still has the vase as it was. Likewise, changing a link
  to a kept vase takes that one off the menu. It looks deliberate, but README.md says "the one that you
  had is kept", and a partner may well send a link back unchanged.
- **Should the warning of lost lips look at the faces?** README.md says that 45 slices isn't checked. By
  the model, it holds for the five presets at every height and thickness. But give the first face Button,
  with Upper lip +30 and Lower lip -30, at 180 mm in 4 mm cardboard. The glazed vase has a parting 1.6 mm
  deep. The 45 slices have none, since 13 to 17 only get narrower, and there's no warning. For 40 random
  faces with dials within 30 of the middle, the model lost the parting in 6% of the stacks of 45 to 49
  slices, and under 1% of those of 50 to 59.
