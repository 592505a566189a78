# Reviews

## 2027-01-08: the page at 4252e6d, with ordered spacings

One small bug was found, and no breach of SPEC.md's four rules. "The plane's box" below is the plane at 9 E, 4 N, 19 × 14, 44°, in Overdue trawler's first search.

### Bug: a press is lost if what was just typed refuses the box, or ends its refusal

- **Input:** with the plane's box on Auto or at 1, type 0.5 under Spacing. Without pressing Enter, click Suggest.
- **Right answer:** Suggest runs, and gives a box that keeps to 0.5 and is worth 39.7%. It does so if Enter is pressed first. One tap is also enough after typing 1.2, which isn't refused. An enabled button that's pressed should act.
- **What it did:** the spacing is taken, but Suggest doesn't run. The box stays 19 × 14, refused, at 0.0%, as if Suggest had nothing to offer. A second press works, and no work is lost.
- **Also seen:** going back from 0.5 to 1, and with a finger in both directions. With a mouse, it also happens after typing a width of 20 at a spacing of 1, and to "Send" on the cutter's card.

### For the owner to decide

1. **Should a search go ahead without asking when a craft's box is refused?** README.md says that the craft stays at its base, but the trainee may never see why. Have the plane's box at 1, and the cutter at 8 E, 0 N, 16 × 11, 50° at 4, which shows 45.6%. Type 0.5 for the plane and click "Launch search", without Enter. The search is made by the cutter alone, and logged at 17.5%. "Mark as empty" does the same. With that, or with reduced motion, the refusal shows only while the button is down. Undo brings the search back.
2. **Is refusing right for an order that outlasts the endurance?** The plane's box at 0.5 takes 28 tracks and has time for 16, so it's refused. The ticket limits an order only by steering. This question is still open from the last change, and refusing does keep SPEC.md's rule.
3. **Should a save that can't be read be reported?** With one cut short, the page opens the first exercise, and says nothing. The next change replaces it, and leaves a copy that the page doesn't offer.
4. **Should replacing a finished exercise ask first?** "Try this scenario again" appears just where "Mark as empty" was, and wipes all five searches. A double click doesn't set it off, but a later click in that place would. Undo mends that only until a reload. Choosing another exercise is the same, as README.md says.
5. **Is "at the peak of its curve" too strong?** The plot tries only some sizes. It says this of the plane's box at 1, with 36.9%, though 19.2 × 14.1 at the same spacing has 38.0%.
6. **Is Suggest good enough at the edge of a craft's reach?** In Edge of range's third search, it gives the cutter 0.2%, though 15.2 E, 51.8 S, 7.9 × 2.4, 314° has 1.2%. In 320 trials over the four exercises, 20 were under 70% of the best of 3,000 random boxes, and 12 of those were at a spacing of 10. Elsewhere, when it found no box, the random ones never reached 0.5%.

Two things only look untidy. At 320 px the timeline's label runs into the hour and out of its panel. At 390 × 800 a refused box's card opens with its fields behind the footer, until it's scrolled.

### What was tried

The built page was driven in Chromium with mouse, key and touch events. Suggest and the plot were also swept by tests that weren't committed.

- 160 random boxes, ordered and on Auto, over five searches in each of eight scenarios, against a model written from README.md. Refusals, tracks on the card and drawn routes agreed, except for which way a lone track runs, which is a tie. Each plan's chance agreed to about 0.2 of a point.
- Six million random thin boxes, in a copy of the route's arithmetic, for one where more tracks fit though fewer don't. There was none.
- Thirty entries for Spacing: the range's ends, halves, words, commas, exponents and blanks. A half-typed spacing followed by a drag, Undo, a recall, a launch, a reload, or another tab's search.
- Double clicks on Send, Launch, Skip and the fifth "Mark as empty", an edit in another tab during a launch, and "Drifting on".
- Links at the sliders' ends, played through with Suggest, and broken links. Suggest from a 60 × 60 box took about 0.2 s. Nothing panicked.
