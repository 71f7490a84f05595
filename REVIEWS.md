# Reviews

## 2027-01-08, of f41d531

One bug was found. The program wasn't changed.

### What was tried

All of it was on the built site, in Chromium.

- 600 designs, many with dials at their ends, against a separate model. Every printed edge, hole, mark,
  number, margin and gap agreed with it, and so did the reports, the well's slices and the last step.
- Searches of that model for the least lean, the most overstated angle and the weakest joint. No stack
  leaned under 23° on a dowel of up to 6 mm. The least was 23.08°.
- Printing to PDF on both papers, in dark mode and from a 320 px window. Each sheet was one page, up to
  the 105 of a 220 mm vase in 1 mm cardboard. Saving the SVG file, the picture and the film.
- Changing a shared vase by a drag and by typing, the same link twice, Undo and Redo across those, and
  removing a kept vase. Two tabs, a frozen tab, Back to a cached page, a crash, and full or damaged storage.
- Damaged links, names with markup, emoji and Arabic, and a photo that isn't a picture.

### Bugs

**1. With a well, the top of the vase can have nothing to be glued to.**

- **Input.** In a fresh browser, start both faces from Even. Give each Brow height -50, Nose root -50,
  and Nose bridge, Nose length, Nose height and Nose tilt +50. Set the height to 113 mm, the cardboard
  to 5.8 mm, and switch on "Hold a flower" with a tube 25 mm wide and 52 mm long.
- **The right answer** is slices that stack into one vase, with the well's lowest slice resting on the
  one below. SPEC.md asks for a solid neck, and for outlines that the vase can be stacked from.
- **What it did.** In the SVG file, slice 11 is a disc 24.3 mm across, and slice 12 has a hole 26 mm
  across. They don't touch, and the dowel ends at 11. So slices 12 to 20 slip down over 11 and 10, and
  the vase is in two pieces. Even the 25 mm tube is wider than its floor. The page says "Solid neck",
  "It can lean 30°" and "Stand the tube on slice 11. Line up slices 12 to 20 around it by their marks,
  and glue them to the stack." Its only warning is about the lips.
- **How far it goes.** It takes two steep noses to part the slices, but milder faces get a thin joint.
  These have both faces alike, no space between them, 6 mm cardboard and a tube 25 mm wide:

  | Faces | Height | Tube length | The two slices overlap by |
  |-|-|-|-|
  | Even, with Nose length and Nose tilt +50 | 179 mm | 84 mm | 2.4 mm all round |
  | Craggy | 119 mm | 54 mm | 3.1 mm all round |

  By the model, the first input's faces can also part in 5 mm cardboard, and overlap by as little as
  1.4 mm in 3 mm cardboard.

### For the owner to decide

README.md names the first three as gaps. The leans are worked out, and nothing was built.

- **Should the page say how much a flower takes off the lean?** Take the first design at 100 mm, with the
  16 by 100 mm tube. The page says 32°. A 25 g flower whose weight is 280 mm above the floor makes that
  about 15°, if the cardboard weighs an eighth as much as water. At 180 mm, 34° becomes about 25°. The
  Vase tab says that the flower isn't counted, but "Steady foot" gives its angle with no such word.
- **Should the angle count the dowel?** The worst stack found, on 13 mm hardwood, leans 42.6° where the
  page says 45°. On 6 mm it's about a degree. Those stacks are far from 23°, so the risk is small.
- **Should the vases that can still be read be kept?** With one bad number in one of six saved vases,
  none of the six opens. The first change after that replaces them all. Their text is copied to another
  key in the browser, but the page has no way to open it, and the notice doesn't warn of this.
- **How wide must the joint in bug 1 be?** The well's wall is 7 mm, but no rule covers what it rests on.
