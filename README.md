# House Addition Preview

This page helps a homeowner design a new wing, and see where it breaks the neighborhood's guidelines before a reviewer does. It shows the wing on a model of the house, suggests changes that comply, and prints a submission. It runs in the browser, with no server, and keeps the project on your device.

## Try it

With Stet installed, run `stet run --watch` in this folder, and open http://127.0.0.1:8080. The page opens with a made-up example. These steps replace it with a house of your own, and check a wing that's 20' square. Press Enter after each number. A bare number is in feet, and you can also type lengths such as `12' 6"` or `12.5`.

1. Click *Enter your own house*. Type `60` for *Lot width*, `100` for *Lot depth*, `40` for *House width*, `30` for *House depth*, `10` for *From the left line* and `20` for *From the front line*. The page says "That leaves 10' on the right, and 50' at the rear."
2. Click *1 story*, and check *The rear wall has no windows*.
3. Click *Guidelines* and then *Rear setback*, and type `30` for *Least distance*. Leave *Roof overhangs count* checked.
4. Click *Addition*, and type `20` for both *Width along the house* and *Depth out from the house*. The page says "Breaks 1 guideline", because the roof's edge is "28' 6" from the line, 1' 6" too near". The nearest smaller size that complies is "20' wide × 18' 6" deep, 1 story".
5. Click *Use this size*. The page says "Meets every measured guideline" and "2 met, 0 broken, 7 unchecked". Those seven have no limit yet.
6. Click *Submission* to see the drawings, the measurements and each guideline's result, and then click *Print*.

For a real house, also enter its roof, the windows in the wall that the wing will join, and any garage, shed or deck. Drag the model to turn it, or drag a handle to move a wall. A reviewer can enter the guidelines once and hand out the file from *Save guidelines*. *Open guidelines* takes them from that file, or from a whole project.

## What's proved

The proofs cover the measuring and the searches, and not the page around them. A "point" is a point of a half-inch grid.

- A wing that fits its wall is checked just as it was entered, at every point. The wing that's checked never passes a corner.
- The rules below decide where the new roof ends, and which roof note it needs. It leaves no gap if its walls are below the old ridge and it can meet the old slope at some whole inch. No point of it is above its stated height, unless it's buried in the old roof.
- A setback is measured to the eaves if they count, and otherwise to the walls. A daylight guideline is met exactly when no point of the new roof is above its plane, leaving out eaves that don't count.
- The areas now, removed and proposed are as the rules below describe, and count each square inch of the lot once.
- A window in the wing's wall is covered exactly when the wing rises past its sill in front of it, or an overhang that counts cuts across it. The guideline is always met if that wall is marked as having no windows, and otherwise can't be met until one is entered there.
- Each guideline gets exactly one result, which goes by the wing's own figure and the limit. Sorting loses and repeats none. The banner's counts are right, and it passes a wing exactly when that's on the lot, nothing is broken and something is met.
- A smaller size breaks no guideline, stays on the lot, and is the proposed wing cut down. No wall of it could go back out by an inch and still comply. The search never misses a complying size with more floor area, if that's a trim of whole feet or would comply however much further it was trimmed. If it finds no size, it finds an obstacle.
- The ways that are offered are exactly those in the rules below, in that order. Each keeps the wing's side, width, depth, stories and windows.
- The wing runs into a structure exactly when the rules below say so. There's one line for each structure that's to be removed.

## What's only tested

- Tests alone cover reading what's typed, handing the right values to the rules, the buttons, Undo, saving, files and older saves. That includes a new window clearing its wall's mark.
- They alone cover all that's shown: the wording, the rounding, the model and its colors, the drawings, the notes, the order of the lines, and which row each area goes in.
- In the measuring, they check that a wing is slid or narrowed no more than it must be, that a height isn't too great, and that nothing is built in front of the other walls' windows. They also check the daylight plane's formula, and which lot line each side wall faces for privacy.
- In the advice, they check trims of odd inches on small wings, which obstacles are named, the steps to a smaller size, and that the ways change no verdict or size.
- Generated projects check that calculations finish without a crash.
- A script prints PDFs, and reads back the submission's words and one site plan's figures. It tries three sizes of paper, 204 guidelines, long wording, an unfinished entry, and printing from the browser's menu.

Two things are checked at run time, as they're entered or read from a file: each value is in its range, and no wall with a window is marked as having none.

## The rules

### The lot and the wing

- The lot is a level rectangle, and the house is one rectangle. Left and right are as seen from the street.
- The wing stands against one wall, and doesn't pass its corners. One that's moved to a shorter wall is slid and narrowed to fit, and stays so when it's moved back, unless that's done by Undo.

### Entering numbers

- Lengths are whole inches, and one with decimals is taken to the nearest inch with no notice, so `12.3` is 12' 4". No other entry is rounded. One that can't be used, such as `26.65` percent, is put back, and a notice says so.
- A period straight after "ft" or "in" only ends that word, so `12ft.6in` is 12' 6". Otherwise, inches that follow feet and begin with a period are refused, as in `12'.5`.
- Limits on coverage and floor area, and daylight angles, take tenths, and are judged, drawn and printed as entered. A whole limit is shown without ".0", though a measured share always has its tenth. Pitches are whole numbers.
- An entry that's still being typed is used before a click on any control or its label, and before a mouse or a finger drags a slider or a handle. The click lands even if the entry moves the control or takes it away. The drag stands, the field follows it, and each is a step for Undo.
- After such an entry, *Use* takes the way of that kind as it now is, and *Use this size* takes the size as it now is. If there's none, or the entry leaves *Redo* nothing to do, a notice says so.

### Guidelines

- Only the addition is held to distances, heights and daylight planes, so an old house that's too near a line doesn't count against it. Floor area is that of the house and the wing.
- Touching a limit meets it. Heights, coverage and shares are rounded up.
- A guideline is unchecked if it's a matter of judgment, if it has no limit yet, or if it protects windows and the wing's wall has none entered and isn't marked.

### Roofs

- The new roof runs back until it meets the old slope, and that part is checked too. The run is rounded up to an inch. If the slope ends first, at the old ridge or a hip, the new roof stops there, and a note says that its end stands above the old roof. That end is a wall.
- It stops at the house's wall instead in three cases: against a gable end or a flat roof, if the wing's walls are as high as the old ridge, and if it's a shed roof that wouldn't meet the slope before that ends. If its top is then above a slope that comes down to that wall, a note says that rain will collect.
- Roofs that don't meet are allowed, and keep their shapes. There's no note against a gable end or a flat roof, or for a shed or flat roof that meets the slope and only comes out past a hip at its side.
- A height is the top of the roof that's built, so a bit that's buried in the old roof doesn't count. Where a shed's top edge comes out past a hip, it isn't buried, and does count.
- An eave that sticks out past the end of the old roof runs back only while it's above the old slope, so it never crosses a window there. It counts toward coverage only as far back as any of it is built, rounded up to an inch.

### Existing windows

- Only a window in the wall that the wing stands against can be covered.
- Any wall with no windows entered can be marked as having none. With the wing on that wall, the windows guideline is met, and says that the wall is marked. Adding a window to it, or moving one there, clears the mark, and removing the window doesn't bring it back.

### Structures and coverage

- A structure with walls of 3' or lower is drawn as a deck, and can be built over. Any other is drawn as a building, and the wing runs into it if their walls' footprints overlap. Touching doesn't count. Each structure that it runs into gets a note.
- Any structure can be marked *To be removed*, and a new one isn't marked. The wing doesn't run into a marked one. One that runs past the lot line is still pointed out, since it's there today.
- The "Now" coverage is the ground on the lot under the house or any structure, marked or not. The "Proposed" coverage is that under the house, the wing or a structure that's kept, and is what guidelines and advice go by. Either all of their overhangs count or none do.
- While any structure is marked, a "Removed" row follows each "Now" row. It's the ground on the lot that only marked structures cover today, even if the wing will stand there, so it can be 0. Each row is rounded up by itself.

### Notes

- Notes go under the verdict, on the screen and the submission. A note isn't a guideline. Notes and ways change no verdict, count or figure, nor which smaller size is suggested.
- Each structure that's to be removed is named on a line after the wing's notes, in the order entered. "Other structures" adds "(to be removed)" to it, in the measurements and the editor.
- The smaller size and each way carry the roof and structure notes that are true of them, but not the lines about removal. If they have some, and those are exactly the proposed wing's, they say only "Same notes as above."

### Ways to keep its full size

A wing that doesn't comply is offered the nearest allowed way of each kind, in this order, above the smaller size. Each changes only what it names, to the inch, and using one is one step for Undo.

1. **Slide.** The wing makes the shortest move along its wall, never past a corner. A tie goes toward the corner that its position is measured from.
2. **Roof.** It takes its own shape, a gable or a hip, with its own pitch or one from 3 to 12. The pitch nearest its own comes first, then its own shape, then a gable, and then the lower pitch. A flat roof's pitch is 0, and only a gable or a hip of 3 to 12 replaces it.
3. **Overhang.** It takes the longest shorter overhang, of at least 6".
4. **Walls.** It takes the tallest lower story, of at least 8'.
5. **Slide and roof together.** This is offered only if none of those four is. The slide is chosen first, as the shortest that some roof allows, so a tie goes toward that corner even if the other direction would allow a nearer roof.

A way is allowed if the wing then stays on the lot, breaks no guideline and brings no new trouble:

- It has no roof note, or the same one as the proposed wing.
- It covers no window that the proposed wing leaves clear, counting overhangs for both, even if no guideline protects windows.
- It runs into no structure that the proposed wing is clear of.

With no way there's no heading, and with one the page doesn't say to try another side, position or roof.

### The smaller size

- *Nearest* means the most floor area, even if that's a long, thin wing. The search trims either end and the depth, and drops stories, but never moves the wing or changes its roof.
- A shorter wall may have room for fewer windows, and the steps say so.

### The model and the drawings

- The part of the wing that crosses a limit is colored. So are a covered window, and a wall or roof over the lot line, even where no guideline forbids them.
- A structure that's to be removed is shown only as a dashed outline of its walls, on the ground. Whatever stands over it or in front of it hides it, except from straight above, so the site plan shows it even under the wing.
- A lot line's label, or the street's, is hidden while the model is seen from so low that it's squashed to less than about a fifth, as in the four side views.
- The submission's picture of the model shows the whole lot, however large that is. The site plan gives the wing's width and depth, to its walls.
- Every figure on the site plan is whole, full size and clear of the others. One that would touch another figure or line goes to the other side of its own line. If there's no room there either, or its line is shorter than a digit, it's listed by name under the plan, as in "Addition to right line: 12' 6"". An elevation's two figures are kept apart in the same way.

### The example

- While the lot, house and structures are exactly the example's, whatever the guidelines are, the page says "This is an example" and the submission warns of it.
- If the guidelines aren't exactly the example's, the link beside those words keeps them in the new project, as one step for Undo. *Start a new project* never keeps them.

### Saving, files and older saves

- The marks on walls and structures are saved with the project, and each is one step for Undo.
- Undo reverses whatever replaces a project, and after a reload the Project menu can bring it back.
- A project or a guidelines file from before limits took tenths opens with the same limits. A project from before walls or structures could be marked opens with none marked.
- An older copy of the page can't open the guidelines that this one saves, and doesn't know of *To be removed*.
- A file with a length limit over 500' is refused. A project that's already in the browser with such a limit still opens, so that it can be mended.

## Known limits

- Stet's pages are experimental, and this one has been tried only in Chromium.
- Only the last replaced project can be brought back after a reload. Opening guidelines counts as replacing it.
- The submission warns of example guidelines only until one of them is changed.
- A file that's edited by hand can give a guideline a larger limit than its field would take, up to 500' for a length.
- Widening a wing can slide it along its wall, and narrowing it doesn't slide it back.
- Changing the house's stories scales its wall height, and can lose an inch.
- An eave that runs into a structure gets no note.
- A ridge guideline compares the two heights after both are rounded up to an inch, so a wing that's too tall by less than an inch can meet it.
- A daylight plane that starts inside the lot is drawn straight down from its start, though it's checked as sloping on downward toward the line.
- A daylight figure counts the bit of the new roof that's buried in the old one, so it can be too strict by as much as the roof and the plane each climb in an inch. Before rounding, that's up to 1.5" for a 45° plane and a pitch of 6, and 7.2" for the steepest of both. A plane that's broken only by that bit has nothing to color.
- Where making a wing smaller would break a guideline, the search is only sure to find trims of whole feet, and may offer no size at all. For example, it can miss a shed whose overhang clears the top of a window only while the wing is deep.
- Room for a drawing's figures is judged for the widest common font, so one may be listed that would just have fitted.

## The code

```sh
stet test           # some of the tests need Chromium
stet test --scripts # also prints to PDF, which needs Python 3.10
stet prove
stet release        # writes the site to site/dist
```

The page is in site/src, and the script that prints it is in site/test.

- **rules/** has the measuring, the review and the searches, in whole numbers, with their claims, and puts their results into words. The files roofline, roof_join, as_built, covering, built_on, figures, trims and full_size spell out what the claims mean. They may look like copies of the code, and are kept apart so that one slip can't change both.
- **model/** has the solids, the order to draw them in and the measured drawings. No verdict comes from here.
- **state/** has the saved project, what follows from it, and the viewpoint.
- **views/** has the editors, the model, the findings and the submission.

Most tests are beside the file that they test. Their shared projects are in rules/fixtures.tests, and their shared steps are in steps.tests. A test in app.tests follows the steps under "Try it".

The page uses Stet's look, icons, tabs, menus, toasts, tooltips and shortcuts, the file button from uploads, and extra/data_table, gestures and undo. It leaves out extra/zoomable, which pans a flat picture and can't turn a model, and extra/panes, since the columns have to stack on a phone. It has no dialog, because a replaced project can be brought back.
