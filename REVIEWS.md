# Reviews

## 2027-01-09, at 0bcaa1c

I found no wrong plan and no panic. There's one small bug, in the layout on a phone.

### What I tried

- The built page in Chromium, with the mouse and keys. The rinse ticket's six eggs get its steps.
- About 1,000 random actions in two tabs: swaps, drags, dabs, the switch, starters, links, Undo, Redo
  and reloads. The steps, badges, offers and history all matched a model that I wrote from README.md.
- 8,000 random bands, with every motif and cut, out to the poles. Each part of a motif, and each
  ground with no warning, had room for a tip of seven tenths of the tool's width. No color that
  should be hidden got a bath, under a rope or at a ribbon's seam. None of 3,200 surprises had a
  motif that's too fine.
- Damaged and odd links, a saved egg or steps cut short, full storage, Undo in the middle of a drag,
  double clicks, the print layout, and five sizes of phone.
- The largest egg, with 13 bands of meshes, 11 dyes and 35 steps. Nothing took much over a second.

### Bugs

**1. On a phone, a long offer of dabs runs off the screen.** This is small, since the button still
works and the panel scrolls sideways.

- Input: a window 390 pixels wide, and an unmirrored egg of eleven plain ribbons of one height, one
  in each dye, with my order from darkest to lightest. That's case 8 of the ticket on dabs. Open Dyes.
- Right answer: the offer fits the screen, as the note above it does, since she has to read which
  dyes it would dab and what that saves.
- What it did: the sentence and its button spill out of their box, to 577 pixels. Four of the ten
  dyes on the button, and the words "would save 10 washes", are cut off or out of sight.
- Likewise, at 320 pixels under Bands, the Diamonds button ends 33 pixels past the screen's edge.

### For the owner to decide

These look deliberate, but could cost a user something.

1. **With "Rinse in orange" on, some washes of green or sky blue stay,** though the ticket has them
   all give way. Meadow still goes Yellow, Green, wash, Pink, Violet, since pink can't cover orange.
   README.md gives that rule, and the step says why.
2. **That includes a wash before her own orange.** With her order Green, Scarlet (dab), Orange, or
   Green, Orange (dab), she's sent to the soap, since "orange can't go on an orange shell". The
   ticket says that a rinse works whether or not the egg has orange of its own. May orange go on a
   rinse's orange?
3. **A link can wipe out work that's waiting under Redo, without asking.** On a first visit, start
   from Meadow, swap Violet for Black, and undo twice, back to Rose star. Open a friend's link. It
   opens at once, Redo is disabled, and the changed Meadow is gone for good. Any change clears Redo,
   but on any other egg a link asks first.
4. **With full storage, a reload loses the egg's changes, and not just Undo.** The page does say
   "Your changes couldn't be saved on this device."
5. **The waxing after a black dab looks just like the dab,** on a light shell, since new wax is shown
   dark there. The step's words are right.

## 2027-01-09, at 09de63e

A second review of the same code, looking where the first didn't. I too found no wrong plan, no lost
egg and no panic. There are three small bugs in the controls and the layout.

### What I tried

All of it was on the built page, in headless Chromium. Touch, zoom and high contrast were emulated.

- About 1,100 random actions under Bands, such as adding, removing, moving, mirroring and undoing,
  with the guide open in a second tab. No edit touched another band. At 96 points on the way, every
  picture in both tabs matched a fresh load.
- 250 clicks on the large egg, turned and tilted. Each chose the band and fill under the pointer.
- The percentages and the pencil's millimeters for eleven ribbons, against my own sums.
- 36 random eggs saved by real builds from before each of the last three tickets. All opened with
  the same picture, and those from just before rinses kept their steps. Twelve from the first
  finished build opened too, though the painter has been mended since, and most differ.
- "Watch it made", "Save picture", "Copy link", Back after a change in another tab, and blocked
  storage, which gets a warning.
- 400 changes in a row. Memory stayed level, and 200 Undos and Redos worked after a reload.
- Fingers, Ctrl+Z on a Ukrainian keyboard, dark mode, high contrast, and zoom.

### Bugs

**1. In high contrast, the colors to choose from are blank.**

- Input: turn on forced colors, as a Windows contrast theme does, light or dark. Open Bands.
- Right answer: each of the twelve buttons for Ground, Motif and Accent shows its dye, as the egg
  and the motifs still do. The color is all that she has to choose by.
- What it did: all but the chosen one are the same empty circle, so she has to point at each to get
  its name. The same goes for Lines. The blots in the list of dyes and in the guide's key vanish.

**2. The chosen band changes by itself, so Remove or an edit goes to another band.** The highlight
does move, and Undo mends it. It happens only until she first clicks a band after loading the page.

- Input: load Rose star, and open Bands. Band 5, with the rose stars, is highlighted. Drag it up one
  place by its handle, and press Remove.
- Right answer: the band that was highlighted, and that she dragged, is still the chosen one.
- What it did: the highlight went to the plain yellow ribbon, and Remove deleted that.
- Likewise, turning Mirror off in place of the drag moves the editor from band 5 to band 9.

**3. At high zoom, or in a very low window, the egg all but vanishes and the controls overlap.**

- Input: Rose star in a window of 320 by 256 pixels, which is 1280 by 1024 zoomed to 400%.
- Right answer: she can see the egg and read the panel, by scrolling if need be.
- What it did: the egg is 28 pixels tall, no larger than those in the strip, and partly under Turn.
  "Watch it made" spills under the panel's words. With the 35 steps of case 8 of the ticket on dabs,
  the egg has no height at all at 568 by 270, which is a small phone on its side.

### For the owner to decide

1. **The guide's name for a part can fit the band's other motif too.** Take a band of panels, with
   yellow Dots in the first, and Clovers with a scarlet accent in the second. The yellow waxing says
   "Band 2: the dots", though the clovers' dots have to stay bare until scarlet. Petal beside Flower
   gives "the petals" in the same way. She has to go by the pictures, or read ahead.
2. **On a phone, a scroll that starts on a slider changes the egg.** Swiping up from the left of
   Height took Rose star's middle band from 34 to 6. Chromium's plain slider does the same, and one
   Undo mends it, but the two sliders lie across the panel that she scrolls.
3. **A click on the large egg loses her place in the guide.** It opens Bands and shows the finished
   egg, and the guide is back at its top when she returns. A right click opened Bands too.
