# Reviews

## 2027-01-08, of commit 1be8102

I read the code, and drove the built page in Chromium with a mouse, keys and touch. There are two bugs, both in taking an entry. I found none in the measuring.

- On 200 random projects, the setback, daylight, Now and Removed figures agreed with a separate calculation. So did Proposed, though an eave beside the old roof was only checked between two bounds. All 152 ways and smaller sizes that they offered passed when used, and Undo took each back.
- I tried 23 ways of typing a length, saving a file and opening it twice, a file cut short, an unreadable save, replacing a project and bringing it back, and printing six marked structures with long names. I looked at seven submissions on the screen.
- With the largest lot, house and wing, six overlapping structures and no size that complies, an edit took 0.9 seconds.

### Bugs

**1. A click on a checkbox is lost if it follows typing that moves the checkbox.** This happens on the ordinary path through a new project, and can leave the wrong verdict.

- **Input:** In a 1280 × 800 window, choose *Enter your own house*, *Guidelines* and *Rear setback*. Type `30` in *Least distance*. Without pressing Enter, click the middle of *Roof overhangs count* with the mouse, to clear it.
- **Right answer:** The box is cleared, and the setback is met, at 31' to the wall. That's what happens if Enter is pressed first. SPEC.md counts overhangs only where the entered guideline says so.
- **What it did:** The 30' is used, the box moves down a line and stays checked, and no notice says so. The verdict is "Breaks 1 guideline", with "29' 6" from the line, 6" too near".
- A click on the label is lost too. So is one after a daylight plane's starting height or a coverage limit, and at widths of 1440 and 1920. *To be removed* stays clear if it's clicked after typing the name "Detached two-car garage and workshop", or after typing a new width for Shed in the untouched example. A tap on a screen 390 wide worked.

**2. A period after "ft" turns the inches into a fraction of an inch.**

- **Input:** Type `12ft.6in` or `12 ft.11 in` in *Depth out from the house*, and press Enter.
- **Right answer:** 12' 6" and 12' 11", or else a refusal, as `12 ft. 6 in.` gets. `12ft6in` is read rightly, and README.md says that an entry which can't be used is put back with a notice.
- **What it did:** It used 12' 1" and 12', with no notice. The field does show the length that it used.

### For the owner to decide

I saw each of these, and each may be deliberate. Unless it says otherwise, the lot is 60' × 100'. The house is 40' × 30', 10' from the left line and 20' from the front, with a side gable. The wing is 20' × 20', on the rear at the right corner, with a gable. Both have one story of 9', a pitch of 6 and a 1' overhang.

1. **A project can be lost by replacing it twice.** From your own project, load the example, click *Hip*, load the example again, and reload. *Bring back the replaced project* no longer gives yours, and the page never asked. README.md says that only the last one is kept.
2. **Made-up guidelines can be submitted with no warning.** Change the example's rear setback to 22', and the submission's warning goes, though the other nine are still the example's.
3. **No smaller size is offered where one inch would do.** Give the house 18' walls and a rear window 3' wide and 4' high, 16' 4" from the right corner, with its sill at 9' 5". Make the wing 6' wide and 10' from that corner, with a shed roof of 3 in 12 and a 2' overhang. Protect windows, counting overhangs, and set a rear setback of 30' 1" to the walls. The page says "No smaller size was found that complies", and to try another side, position or roof. A depth of 19' 11" passes. README.md names this gap, but SPEC.md asks for the nearest size.
4. **A ridge guideline can be met by a wing that's up to an inch too tall,** since the house's height is rounded up too. With the house 30' 1" deep and the wing 30' 4" wide, the ridges are at 16' 6¼" and 16' 7". "No taller than the house" is met, as "Level with the house", under a note that the new roof's end stands above the old one.
5. **A wing's eave can run into a structure with no note.** Give the wing a 2' overhang, and put a 20' × 20' garage with 12' walls against it, 10' from the left line and 55' from the front. The eave is 2' inside the garage, but only walls are compared.
6. **A length is rounded to the nearest inch with no notice.** `12.04` is used as 12', and `12' 6.5"` as 12' 7", while `12' 6 1/2"` is refused. README.md says that lengths are whole inches, and also that an entry which can't be used is never rounded.

## 2027-01-09, of commit 7eba415

The code is as it was in the review above, so its two bugs are still open. I looked where that one didn't, and found two more: one in taking an entry by touch, and one in the site plan. I found none in the measuring or the search.

- On 300 random projects in Chromium, 2,733 results for height, ridge, pitch, stories, floor area, privacy and covered windows agreed with a separate calculation.
- On 1,000 more, run natively, every broken setback, daylight, height, ridge and stories guideline had something to color. For the 776 wings that didn't comply, which were up to about 22' × 18', trying every trim to the inch found no larger size than the search did.
- I tried handles and sliders after typing, by mouse and by emulated touch, a second click on *Use* and *Remove*, Undo from the keyboard, full storage, and the print style in dark mode. I opened files that had a byte order mark, were empty, or held a project twice or inside another. I looked at the drawings of over 20 submissions, on lots of up to three acres.

Unless it says otherwise, the lot, house and wing below are those under "For the owner to decide" above.

### Bugs

**1. On a touch screen, a number that was typed earlier undoes a later drag of its slider.** The submission is then of a different wing from the one that was just shown to comply.

- **Input:** Set a rear setback of 30', counting overhangs. On a touch screen of 390 × 844, tap *Depth out from the house* and type `24`, without Enter. Drag the slider under it to 12' 6" with a finger. The model shrinks, and the verdict is "Meets every measured guideline". Tap *Submission*.
- **Right answer:** A wing of 20' × 12' 6" that meets the setback, since the drag came last. With a mouse, or with Enter pressed first, the drag is kept.
- **What it did:** The field went on saying `24` during the drag. The submission gives 20' × 24' and "Breaks 1 guideline", with no notice.
- Tapping *Hip* undoes the drag too. It happens with all four sliders, and on a touch screen of 1180 × 820. I used Chromium's touch emulation, and not a phone.

**2. On a deep lot, the site plan writes the wing's depth over its distance to a side line.**

- **Input:** Make the lot 100' wide and 200' deep, with the house 47' 6" from the left line. Make the wing 12' wide and 10' 6" deep, and choose *Submission*.
- **Right answer:** The plan shows 12' 6" to the right line, where a reviewer can read it. README.md says that the submission prints the drawings and measurements, and this plan is captioned "with distances from the addition's walls".
- **What it did:** The depth's label hides most of the "1", so the distance looks like 2' 6". On a lot of 150' × 290', with the same distance, only the `6"` can be read. The table of measurements is right, and the labels are clear on lots of 60' × 100' and 60' × 150'.

### For the owner to decide

1. **A wing can meet a daylight plane and be drawn through it.** Put the house 17' from the left line. Give the right plane a height of 12' and 45°, starting 5' inside the line, not counting overhangs. It's met, at "1' under the plane", since README.md has the plane go on downward toward the line. But the rear elevation draws it straight down to the ground, through the wing, with 2' of the wing outside it.
2. **Opening a reviewer's guidelines first leaves no good way to start your own house.** Open them over the untouched example. "This is an example" and *Enter your own house* go, and the made-up house, windows, deck and shed reach the submission with no warning. *Start a new project* then drops the reviewer's guidelines, so they have to be opened again.
3. **Widening a wing can move it for good.** In the example, drag the width slider to its end and back to 20', without letting go. The wing was 15' from the right corner, and is now at the corner. README.md says this only of a move to a shorter wall. On a phone, a swipe to scroll that starts on the slider's track does the like, as Chromium's sliders take that touch: mine left the wing 32' 6" wide and 3' 6" from the corner, and there was no notice.
4. **The house's stories change its wall height,** which README.md doesn't say. With two stories and walls of 17' 5", choose *1 story* and then *2 stories*. The walls are now 17' 4".
