# House Addition Preview

Design a new wing for your house, and see where it breaks your neighborhood's guidelines before a reviewer does. It runs in the browser, with no server, and keeps your project on your device. It's written in Stet, whose pages are experimental, and it has been tried only in Chromium.

1. **Lot & house.** The page opens with a made-up example. Choose *Enter your own house*, and type lengths such as `12' 6"` or `12.5`.
2. **Guidelines.** Enter setbacks, daylight planes, coverage and the rest, and say which of them count roof overhangs. A reviewer can do this once, and hand out the file.
3. **Addition.** Choose its side, size, stories, roof and windows. Drag the model to turn it, or drag a handle to move a wall. Whatever breaks a limit is colored, and *Use this size* takes the nearest smaller size that complies.
4. **Submission.** Print the drawings, the measurements and the result for each guideline.

```sh
stet run --watch    # serves it at http://127.0.0.1:8080
stet test           # some of the tests need Chromium
stet prove
stet release        # writes the site to site/dist
```

## The rules that it keeps

| Rule | Proved | Only tested |
|-|-|-|
| Overhangs count wherever a guideline says so | For the three lot lines that the wing faces, a setback is met exactly when the wall's distance, less the overhang if that counts, is enough. A daylight guideline is met exactly when no point of the roof that it counts, on a half-inch grid, is above its plane. | Overhangs in coverage and across windows. The formulas for the roof and the plane, which the proof shares with the code, are compared with hand-worked cases and with the drawn model. |
| Overlapping footprints count once | The covered area is the number of the lot's square inches that are under at least one footprint, and the verdict goes by that. | Gathering the footprints. |
| Every guideline is listed exactly once, as met, broken or unchecked | The review has one finding for each guideline, and putting the broken ones first loses and repeats none. | What the screen and the submission show. |
| A suggested size passes every measured guideline | It breaks none, by the same review that the page lists. It stays on the lot, fits inside the proposed wing, and is otherwise the same. No trim of whole feet that complies keeps more floor area, and if one complies the search finds a size. | Winning back the last inches, and the wording. |

The verdicts on stories, height, floor area, windows, privacy, ridge and pitch are only tested, and so are the joining of the roofs, the model and its colors, saving and Undo. The printed pages were checked by eye. The proofs are about calls that return, and tests on generated projects look for panics.

## What it decides where the brief is silent

- The lot is a level rectangle, and the house is one rectangle. The wing stands against one wall, and doesn't pass its corners. Lengths are whole inches, and left and right are as seen from the street.
- The new roof runs back until it meets the old slope, and that part is checked too. If the slope ends first, at the old ridge or at a hip, the new roof stops there, and its end stands above the old roof as a wall.
- It stops at the house's wall in three cases: against a gable end or a flat roof, if the wing's walls are as high as the old ridge, and if it's a shed roof that wouldn't meet the slope before the slope ends.
- The run back is rounded up to an inch, and the bit that's buried in the old roof is measured too. So a height or a daylight figure there can be slightly strict, and a limit that's broken only by that bit has nothing to color.
- Only the addition is held to distances, heights and daylight planes, so an old house that's too near a line doesn't count against it. Coverage includes everything, and floor area is the house and the wing.
- Touching a limit meets it. Heights and shares are rounded up. A daylight plane that starts inside the lot goes on downward toward the line.
- A guideline is unchecked if it's a matter of judgment, if it has no limit yet, or if it protects windows and none are entered.
- A covered window, and a wall or roof over the lot line, are colored even where no guideline forbids them.
- *Nearest* means the most floor area. The search trims either end and the depth, and drops stories, but never moves the wing or changes its roof. It goes by the foot before it goes by the inch, so it can miss a size that complies only between those steps, such as one in a tight gap between two windows.

## The code

Everything is in site/src.

| Folder | What it has |
|-|-|
| rules/ | The measuring, the review and the search, in whole numbers, with their claims |
| model/ | Solids, cuts and the order to draw them in. No verdict comes from here |
| state/ | The saved project, what follows from it, and the viewpoint |
| views/ | The editors, the model, the findings and the submission |

It uses Stet's look, icons, tabs, menus, toasts, tooltips and shortcuts, the file button from uploads, and extra/data_table, gestures and undo. It leaves out extra/zoomable, which pans a flat picture and can't turn a model, and extra/panes, since the columns have to stack on a phone. There's no dialog, because Undo reverses whatever replaces a project.
