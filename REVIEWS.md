# Reviews

## 2027-01-08: the page at 4252e6d, with ordered spacings

One small bug was found, and no breach of SPEC.md's four rules. "The plane's box" below is the plane at 9 E, 4 N, 19 × 14, 44°, in Overdue trawler's first search.

### Bug: a press is lost if what was just typed refuses the box, or ends its refusal

- **Input:** with the plane's box on Auto or at 1, type 0.5 under Spacing. Without pressing Enter, click Suggest.
- **Right answer:** Suggest runs, and gives a box that keeps to 0.5 and is worth 39.7%. It does so if Enter is pressed first. One tap is also enough after typing 1.2, which isn't refused. An enabled button that's pressed should act.
- **What it did:** the spacing is taken, but Suggest doesn't run. The box stays 19 × 14, refused, at 0.0%, as if Suggest had nothing to offer. A second press works, and no work is lost.
- **Also seen:** going back from 0.5 to 1, and with a finger in both directions. With a mouse, it also happens after typing a width of 20 at a spacing of 1, and to "Send" on the cutter's card.

### For the owner to decide

1. **Should a search go ahead without asking when a craft's box is refused?** README.md says that the craft stays at its base, but the trainee may never see why. Have the plane's box at 1, and the cutter at 8 E, 0 N, 16 × 11, 50° at 4, which shows 45.6%. Type 0.5 for the plane and click "Launch search", without Enter. The search is made by the cutter alone, and logged at 17.5%. "Mark as empty" does the same. With that, or with reduced motion, the refusal shows only while the button is down. Undo brings the search back.
2. **Is refusing right for an order that outlasts the endurance?** The plane's box at 0.5 takes 28 tracks and has time for 16, so it's refused. The ticket limits an order only by steering. This question is still open from the last change, and refusing does keep SPEC.md's rule.
3. **Should a save that can't be read be reported?** With one cut short, the page opens the first exercise, and says nothing. The next change replaces it, and leaves a copy that the page doesn't offer.
4. **Should replacing a finished exercise ask first?** "Try this scenario again" appears just where "Mark as empty" was, and wipes all five searches. A double click doesn't set it off, but a later click in that place would. Undo mends that only until a reload. Choosing another exercise is the same, as README.md says.
5. **Is "at the peak of its curve" too strong?** The plot tries only some sizes. It says this of the plane's box at 1, with 36.9%, though 19.2 × 14.1 at the same spacing has 38.0%.
6. **Is Suggest good enough at the edge of a craft's reach?** In Edge of range's third search, it gives the cutter 0.2%, though 15.2 E, 51.8 S, 7.9 × 2.4, 314° has 1.2%. In 320 trials over the four exercises, 20 were under 70% of the best of 3,000 random boxes, and 12 of those were at a spacing of 10. Elsewhere, when it found no box, the random ones never reached 0.5%.

Two things only look untidy. At 320 px the timeline's label runs into the hour and out of its panel. At 390 × 800 a refused box's card opens with its fields behind the footer, until it's scrolled.

### What was tried

The built page was driven in Chromium with mouse, key and touch events. Suggest and the plot were also swept by tests that weren't committed.

- 160 random boxes, ordered and on Auto, over five searches in each of eight scenarios, against a model written from README.md. Refusals, tracks on the card and drawn routes agreed, except for which way a lone track runs, which is a tie. Each plan's chance agreed to about 0.2 of a point.
- Six million random thin boxes, in a copy of the route's arithmetic, for one where more tracks fit though fewer don't. There was none.
- Thirty entries for Spacing: the range's ends, halves, words, commas, exponents and blanks. A half-typed spacing followed by a drag, Undo, a recall, a launch, a reload, or another tab's search.
- Double clicks on Send, Launch, Skip and the fifth "Mark as empty", an edit in another tab during a launch, and "Drifting on".
- Links at the sliders' ends, played through with Suggest, and broken links. Suggest from a 60 × 60 box took about 0.2 s. Nothing panicked.

## 2027-01-08: the same page, at 5cae5d8, where the first review didn't look

Four bugs were found, all in the controls, and no breach of SPEC.md's four rules. The first review's bug and questions are still open. Each input starts in Overdue trawler's first search. Touch was emulated in Chromium, and not tried on a real phone.

### Bug 1: "Skip to the result", pressed as the raft is found, wipes the exercise

- **Input:** with animation on, set the case number to 1110, give the plane 9 E, 4 N, 19 × 14, 44° on Auto, and launch. The raft is found after about 2.6 s. Aim for "Skip to the result", and press 0.2 s after the find.
- **Right answer:** the debrief, "The plane found the raft". The trainee asked for the result, can't know when a find will come, and can't react in that time.
- **What it did:** "Try this scenario again" had taken the button's place, and got the press. The exercise started over and was saved empty, with no message. Undo brings it back, but only until a reload. It happens by mouse and by touch.
- This is close to the first review's question 4, but takes just one press, on a button that's meant to be pressed then.

### Bug 2: scrolling the Scenario tab on a phone changes the scenario

- **Input:** at 390 × 800, open Scenario. Swipe straight down to scroll, with the finger starting near the right end of the Wind speed slider.
- **Right answer:** the tab scrolls, and the exercise stays as it is. The trainee has to scroll to see all the sliders, and they take up nearly half of that area.
- **What it did:** the tab scrolled, and the wind went from 18 to 42 knots. That was saved, so the cloud changed and the exercise became "Your own scenario", with no message. Of 30 swipes from random places among the sliders, 18 changed the scenario. Undo mends it, if it's noticed. A plain slider in Chromium acts the same way.

### Bug 3: the timeline can't look ahead on a small phone that's held sideways

- **Input:** at 640 × 360, tap or drag the timeline to hour 15.
- **Right answer:** hour 15, "Looking ahead", as README.md's "Lead the drift" says.
- **What it did:** the slider is 10 px wide, and every tap or drag that moves it gives hour 0. At 568 × 320 it has no width and can't be moved, and the legend lies over it. At 667 × 375 it's 37 px wide, and moves by most of an hour for each pixel. It's usable at 740 × 360, and with the phone upright.

### Bug 4: a canceled touch on a slider leaves a scenario showing that isn't kept

- **Input:** in Scenario, drag Wind speed to 42 knots with a finger, and have the browser cancel the touch, as it does when the system takes over a gesture. Then go to Plan, and send the plane.
- **Right answer:** either the wind goes back to 18 at once, as a box does when its drag is canceled, or 42 is kept.
- **What it did:** the page went on showing 42 knots and "Your own scenario", with nothing saved and Undo disabled. Sending the plane then changed it back to Overdue trawler at 18 knots, with no message.

### For the owner to decide

1. **Should another tab's change end Undo for a replaced exercise?** README.md says that choosing another exercise "can be undone until the tab is reloaded". Make a search, choose Lee shore, and send a craft in a second tab. Undo is then disabled, and the search is gone for good. That protects the other tab's work, but README.md doesn't say so.
2. **Should a tap on the water end a look back?** Slide the timeline back to hour 5 and click the sea, and it jumps to hour 12. README.md says that "the time stays put until the trainee moves it". That holds for looking ahead, which is all that its ticket asked for.
3. **Should a copied link say that it leaves the searches out?** After an empty search, the page still says "Whoever opens the link gets this same cloud." The link holds only the scenario, so it gives the first search's cloud, with nothing faded.

### What was tried

The built page was driven in Chromium, and the rules were swept by tests that weren't committed. Only the above went wrong.

- About 4,000 random presses, drags, keys and entries, by mouse and touch, with and without animation. At 458 points the chart and the plan's chance matched a second browser that was given the save. Nothing panicked.
- A tab that was frozen, or left and reached again by Back, while another made searches. Blocked storage, which is reported. A reload while a link is asking.
- Numbers typed in German, French and Arabic browsers. Caps Lock, shifted digits, Undo inside a field, and a launch by keys alone. Double clicks on Recall, Start over and each exercise. A pinch that starts on a box, and Escape on a slider.
- 300,000 rafts in 150 scenarios near the coast, half of which beached. None crossed as much as 0.01 mile of land in an hour.
- 1,000 searches by Suggest's boxes in 200 random scenarios. They found the raft 278 times, where their chances add up to 272, and each finder was within half a spacing of it. In 3,572 suggestions, none made the plan worse than the box that Send gives, no boat left deep water, and the plot's peak had exactly the chance that it promised.
- The "Likeliest" shades over 30 evenly weighted clouds, some of them beached. Each held its share of the dots to about 4 points. Shades over a reweighted cloud weren't measured.
