# House Addition Preview

Design a new wing for your house, and see where it breaks your neighborhood's guidelines before a reviewer does. It runs in the browser, with no server, and keeps your project on your device. It's written in Stet, whose pages are experimental, and it has been tried only in Chromium.

1. **Lot & house.** The page opens with a made-up example. Choose *Enter your own house*, and type lengths such as `12' 6"` or `12.5`. Enter the windows in the wall that the wing will join, or mark that it has none. If a shed or a garage has to go, enter it and check *To be removed*.
2. **Guidelines.** Enter setbacks, daylight planes, coverage and the rest, and say which of them count roof overhangs. A reviewer can do this once, and hand out the file. *Open guidelines* also takes them from a whole project.
3. **Addition.** Choose its side, size, stories, roof and windows. Drag the model to turn it, or drag a handle to move a wall. Whatever breaks a limit is colored. *Use* takes one of the ways to keep its full size, and *Use this size* takes the nearest smaller size that complies.
4. **Submission.** Print the drawings, the measurements and the result for each guideline.

```sh
stet run --watch    # serves it at http://127.0.0.1:8080
stet test           # some of the tests need Chromium
stet test --scripts # also prints to PDF, which needs Python 3.10
stet prove
stet release        # writes the site to site/dist
```

## The rules that it keeps

The proofs cover the measuring and the searches, in rules/, and not the page around them. So for every rule below, these are only tested:

- Reading what's typed, and handing the right values to the rules.
- The wording and rounding of what's shown, the model, its colors and the drawings.
- Buttons, Undo, saving, files and older saves.
- That a calculation finishes without a crash, which is tried on generated projects.

A "point" below is a point of a half-inch grid.

| Rule | Proved | Only tested |
|-|-|-|
| The wing and roofs that are checked are the ones entered | A wing that fits its wall is checked just as it was entered: its outline, its eaves and the height of both roofs, at every point. The wing that's checked never passes a corner. | That a wing which doesn't fit is only slid or narrowed, and by no more than it must be. |
| The roofs join | The new roof ends where the next section says, and never passes the old ridge or a hip. It leaves no gap if it can meet the old slope at some whole inch, and its walls are below the ridge. Whether it needs a roof note, and which one, also follows that section. | The valleys in the model. |
| A height is the top of the roof that's built | No point of the new roof is above the height that's given, unless it's buried in the old roof. | That the height is no more than the roof's top, rounded up. |
| Overhangs count wherever a guideline says so | A setback is measured to the eaves if they count, and otherwise to the walls. A daylight guideline is met exactly when no point of the new roof is above its plane, leaving out eaves that don't count. The next two rows have coverage and windows. | The formula for the plane itself. |
| Overlapping footprints count once | The proposed coverage counts each square inch of the lot once, if it's under the house, the wing or a structure that stays. Either all of their overhangs count or none do. An eave that runs back beside the old roof counts as far as any of it is built, rounded up to an inch. | That the submission's "Proposed" rows give that area. |
| A covered window is found | A window in the wing's wall is covered exactly when the wing rises past its sill in front of it, or an overhang that counts cuts across it. The guideline is always met if that wall is marked as having no windows. Otherwise it can't be met until one is entered there. | That nothing is built in front of the other walls' windows, and that adding a window clears its wall's mark. |
| Every guideline is listed exactly once, as met, broken or unchecked | Each guideline gets one result, and putting the broken ones first loses and repeats none. Met or broken goes by the wing's own figure and the limit. The banner's counts are right, and it passes a wing exactly when that's on the lot, nothing is broken and something is met. | Which lot line each of the wing's side walls faces, for privacy. |
| A suggested size passes every measured guideline | It breaks none, and stays on the lot. It fits inside the proposed wing and is otherwise the same, apart from windows that no longer fit. If a wing doesn't comply and no size is offered, an obstacle is named. | Which obstacles are named, and the steps that lead to the size. |
| A suggested size is the nearest one | No wall of it could go back out by an inch and still comply. The search never misses a complying size with more floor area, if that's a trim of whole feet, or would comply however much further it was trimmed. | Other trims, on small wings. The search can miss one of those, and may then offer no size at all. |
| A way keeps the full size, and leaves nothing broken | The ways that are offered are exactly those under "Ways to keep its full size", in that order, and each is the nearest of its kind. Each keeps the wing's side, width, depth, stories and windows, stays on the lot and breaks no guideline. A wing that complies is offered none. | That the ways leave the verdict and the smaller size on the page as they were. |
| A structure that the wing runs into is noted | A wing runs into a structure exactly when that stays, has walls over 3' high, and shares a square inch with it, to the walls. | That each such structure gets its note, and when advice says "Same notes as above." |
| A structure that's to be removed still counts today, and is named | The area now counts each square inch of the lot that's under the house or any structure, and no mark changes it. The area removed is the part that's under marked structures alone. Each marked structure has a line, and there are no other lines. | Which row each area goes in. That a line has the name that was entered, and the order of the lines. |
| The submission is all on the paper | Nothing. | A script prints PDFs in Chromium, and reads back the verdict, the advice, the notes, the measurements and each guideline, and the figures of one site plan, but only the captions of the other drawings. It tries three sizes of paper, 204 guidelines, long wording, an entry that's still being typed, and printing from the design screen as the browser's menu does. |

A ridge guideline compares the wing's height with the house's after both are rounded up to an inch. So a wing that's too tall by less than an inch can meet it.

Two things are checked at run time, when they're entered or read from a file: that each entry is in its range, and that a wall with a window isn't marked as having none. A file that's edited by hand can still give a guideline a larger limit than its field would take, up to 500' for a length.

## The rules beyond the brief

- The lot is a level rectangle, and the house is one rectangle. The wing stands against one wall, and doesn't pass its corners. Lengths are whole inches, and left and right are as seen from the street.
- The new roof runs back until it meets the old slope, and that part is checked too. If the slope ends first, at the old ridge or at a hip, the new roof stops there, and its end stands above the old roof as a wall.
- It stops at the house's wall in three cases: against a gable end or a flat roof, if the wing's walls are as high as the old ridge, and if it's a shed roof that wouldn't meet the slope before the slope ends.
- Roofs that don't meet are allowed, and keep those shapes. Where the old roof slopes down to the wing's wall and the top of the new roof ends above that slope, a note under the verdict says so, on the screen and the submission: that rain will collect, if it stops at the wall, or that its end stands above the old roof, if it runs back to the ridge or a hip. There's no note against a gable end or a flat roof, or for a shed or flat roof that meets the slope and only comes out past a hip at its side.
- A wing runs into a structure if their footprints overlap, to the walls, and the structure's walls are over 3' high, unless it's to be removed. Touching doesn't count. Each such structure gets a note under the verdict, on the screen and the submission.
- A structure of 3' or lower can be built over, and is drawn as a deck. Any other is drawn as a building.
- A suggested size and each way carry the roof and structure notes that are true of them. If there are some, and they're exactly the proposed wing's, it says only "Same notes as above." A note isn't a guideline. Notes and ways change no verdict, count or figure, nor which smaller size is suggested.
- The run back is rounded up to an inch. A height is the top of the roof that's built, rounded up to an inch, so the bit that's buried in the old roof doesn't count. Where a shed's top edge comes out past a hip, that bit isn't buried, and does count.
- A daylight figure still counts the buried bit, so it can be too strict by as much as the new roof and the plane each climb in an inch. That's up to 1.5" for a 45° plane and a pitch of 6, and 7.2" for the steepest of both, before the figure is rounded up. A plane that's broken only by that bit has nothing to color.
- Only the addition is held to distances, heights and daylight planes, so an old house that's too near a line doesn't count against it. Coverage includes everything that will stand, and floor area is the house and the wing.
- Limits on lot coverage and floor area, and daylight angles, take tenths, and are judged, drawn and printed as entered. A whole limit is shown without ".0", though a measured share always has its tenth. Pitches are whole numbers. An entry that can't be used, such as 26.65%, is put back, and a notice says so.
- A length with decimals is taken to the nearest inch, so `12.3` is 12' 4". No other entry is rounded. A period straight after "ft" or "in" only ends that word, so `12ft.6in` is 12' 6". Otherwise, inches that follow feet and begin with a period are refused, as in `12'.5`.
- Touching a limit meets it. Heights, coverage and shares are rounded up. A daylight plane that starts inside the lot goes on downward toward the line.
- A guideline is unchecked if it's a matter of judgment, if it has no limit yet, or if it protects windows and the wing's wall has none entered and isn't marked.
- Any wall with no windows entered can be marked as having none. With the wing on that wall, the windows guideline is met, and says that the wall is marked. Adding a window to it, or moving one there, clears the mark, and removing the window doesn't bring it back. Marks are saved with the project, and Undo covers them.
- A project or a guidelines file from before limits took tenths opens with the same limits, and with no wall marked. An older copy of the page can't open the guidelines that this one saves.
- A file with a length limit over 500' is refused. A project that's already in the browser with such a limit still opens, so that it can be mended.
- Only a window in the wall that the wing stands against can be covered. An eave that sticks out past the house's corner runs back only while it's above the old slope, so it never crosses a window there.
- An eave that sticks out past the end of the old roof counts toward coverage behind the house's wall only as far back as any of it is built, rounded up to an inch.
- A covered window, and a wall or roof over the lot line, are colored even where no guideline forbids them.
- A wing that's moved to a shorter wall is slid and narrowed to fit, and stays so when it's moved back, unless that's done by Undo.
- The submission warns of example guidelines only until one of them is changed.
- While the lot, house and structures are exactly the example's, whatever the guidelines are, the page says "This is an example" and the submission warns of it. If the guidelines aren't exactly the example's, the link beside that keeps them in the new project, as one step for Undo. *Start a new project* never keeps them.
- An entry that's still being typed is used before a click on any control or its label, and the click lands even if the entry moves the control or takes it away. A way's button then takes the way of that kind as it now is, and *Use this size* takes the size as it now is. If there's none, or the entry leaves nothing to redo, a notice says so.
- It's also used before a slider or a handle is dragged, by a mouse or a finger. The drag then stands, the field follows it, and each is a step for Undo.
- The site plan gives the wing's width and depth, to its walls. The submission's picture of the model shows the whole lot, however large that is.
- Every figure on the site plan is whole, full size and clear of the others. One that would touch another figure or line goes to the other side of its own line. If there's no room there either, or its line is shorter than a digit, it's listed under the plan with its name, as in "Addition to right line: 12' 6"". Room is judged for the widest common font, so a figure may be listed that would just have fitted. An elevation's two figures are kept apart in the same way.
- A lot line's label, or the street's, is hidden while the model is seen from so low that it's squashed to less than about a fifth, as in the four side views.
- For a smaller size, *nearest* means the most floor area, even if that's a long, thin wing. The search trims either end and the depth, and drops stories, but never moves the wing or changes its roof. A shorter wall may have room for fewer windows, and the steps say so. Where making a wing smaller would break a guideline, it's only sure to find trims of whole feet. So it can miss a shed whose overhang clears the top of a window only while the wing is deep.

### Structures that are to be removed

Any structure can be marked *To be removed*. The mark is saved with the project, and is one step for Undo. New structures, and those in older projects, aren't marked. An older copy of the page doesn't know of the mark.

- A mark never changes a "Now" figure. With nothing marked, every structure counts.
- A marked structure is left out of the proposed coverage, which the smaller size and the ways go by. Ground that it shares with the house, the wing or a structure that stays still counts. The wing doesn't run into it.
- The submission names every one. Each has a line under the verdict, after the wing's notes and in the order entered, on the screen too, and none under a way or the smaller size. "Other structures" adds "(to be removed)", in the measurements and the editor.
- While any is marked, a "Removed" row follows each "Now" row of the lot coverage. It's the ground on the lot that only marked structures cover today, even if the wing will stand there, so it can be 0. It's rounded up by itself, as the other rows are.
- The model and the site plan show only the outline of its walls, dashed, on the ground. Whatever stands over it or in front of it hides it, except from straight above, so the site plan shows it even under the wing.
- One that runs past the lot line is still pointed out, since it's there today.

### Ways to keep its full size

A wing that doesn't comply is offered the nearest allowed way of each kind, in this order, above the smaller size. Each changes only what it names, to the inch, and using one is one step for Undo.

1. **Slide.** The shortest move along its wall, never past a corner. A tie goes toward the corner that its position is measured from.
2. **Roof.** Its own shape, a gable or a hip, with its own pitch or one from 3 to 12. The pitch nearest its own comes first, then its own shape, then a gable, and then the lower pitch. A flat roof's pitch is 0, and only a gable or a hip of 3 to 12 replaces it.
3. **Overhang.** The longest shorter one, of at least 6".
4. **Walls.** The tallest lower story, of at least 8'.
5. **Slide and roof together,** only if none of those four is offered. The slide is chosen first, as the shortest that some roof allows, so a tie goes toward that corner even if the other direction would allow a nearer roof.

A way is allowed if the wing then stays on the lot, breaks no guideline and brings no new trouble:

- It has no roof note, or the same one as the proposed wing.
- It covers no window that the proposed wing leaves clear, counting overhangs for both, even if no guideline protects windows.
- It runs into no structure that the proposed wing is clear of.

With no way there's no heading, and with one the page doesn't say to try another side, position or roof.

## Known limits

- Only the last replaced project can be brought back after a reload. Opening guidelines counts as replacing it.
- A daylight plane that starts inside the lot is drawn straight down from its start, though it's checked as sloping on.
- Widening a wing can slide it along its wall, and narrowing it doesn't slide it back.
- Changing the house's stories scales its wall height, and can lose an inch.
- An eave that runs into a structure gets no note.

## The code

The page is in site/src, and the script that prints it is in site/test.

| Folder | What it has |
|-|-|
| rules/ | The measuring, the review and the searches, in whole numbers, with their claims. What the claims mean is spelled out apart from that code, in roofline, roof_join, as_built, covering, built_on, figures, trims and full_size |
| model/ | Solids, cuts and the order to draw them in. No verdict comes from here |
| state/ | The saved project, what follows from it, and the viewpoint |
| views/ | The editors, the model, the findings and the submission |

It uses Stet's look, icons, tabs, menus, toasts, tooltips and shortcuts, the file button from uploads, and extra/data_table, gestures and undo. It leaves out extra/zoomable, which pans a flat picture and can't turn a model, and extra/panes, since the columns have to stack on a phone. There's no dialog, because Undo reverses whatever replaces a project, and the Project menu brings back the last one that was replaced, even after a reload.
