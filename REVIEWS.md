# Reviews

## 2027-01-09, at 0bcaa1c

I found no wrong plan and no panic. There's one small bug, in the layout on a phone.

### What I tried

- The built page in Chromium, with the mouse and keys. The rinse ticket's six eggs get its steps.
- About 1,000 random actions in two tabs: swaps, drags, dabs, the switch, starters, links, Undo, Redo
  and reloads. The steps, badges, offers and history all matched a model that I wrote from README.md.
- 8,000 random bands, with every motif and cut, out to the poles. Each part of a motif, and each
  ground with no warning, had room for a tip of seven tenths of the tool's width. No color that
  should be hidden got a bath, under a rope or at a ribbon's seam. None of 3,200 surprises had a
  motif that's too fine.
- Damaged and odd links, a saved egg or steps cut short, full storage, Undo in the middle of a drag,
  double clicks, the print layout, and five sizes of phone.
- The largest egg, with 13 bands of meshes, 11 dyes and 35 steps. Nothing took much over a second.

### Bugs

**1. On a phone, a long offer of dabs runs off the screen.** This is small, since the button still
works and the panel scrolls sideways.

- Input: a window 390 pixels wide, and an unmirrored egg of eleven plain ribbons of one height, one
  in each dye, with my order from darkest to lightest. That's case 8 of the ticket on dabs. Open Dyes.
- Right answer: the offer fits the screen, as the note above it does, since she has to read which
  dyes it would dab and what that saves.
- What it did: the sentence and its button spill out of their box, to 577 pixels. Four of the ten
  dyes on the button, and the words "would save 10 washes", are cut off or out of sight.
- Likewise, at 320 pixels under Bands, the Diamonds button ends 33 pixels past the screen's edge.

### For the owner to decide

These look deliberate, but could cost a user something.

1. **With "Rinse in orange" on, some washes of green or sky blue stay,** though the ticket has them
   all give way. Meadow still goes Yellow, Green, wash, Pink, Violet, since pink can't cover orange.
   README.md gives that rule, and the step says why.
2. **That includes a wash before her own orange.** With her order Green, Scarlet (dab), Orange, or
   Green, Orange (dab), she's sent to the soap, since "orange can't go on an orange shell". The
   ticket says that a rinse works whether or not the egg has orange of its own. May orange go on a
   rinse's orange?
3. **A link can wipe out work that's waiting under Redo, without asking.** On a first visit, start
   from Meadow, swap Violet for Black, and undo twice, back to Rose star. Open a friend's link. It
   opens at once, Redo is disabled, and the changed Meadow is gone for good. Any change clears Redo,
   but on any other egg a link asks first.
4. **With full storage, a reload loses the egg's changes, and not just Undo.** The page does say
   "Your changes couldn't be saved on this device."
5. **The waxing after a black dab looks just like the dab,** on a light shell, since new wax is shown
   dark there. The step's words are right.
