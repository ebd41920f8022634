# Truck Gate Turning Paths

Drag a truck's route through a gate, and see the ground that its trailer sweeps, with the first curb or booth that it would hit. It's a web page with no server, written in Stet, whose pages are experimental.

    stet run --watch    # serves the page, and prints its address
    stet test           # needs Node 22.15 or later, and Chromium
    stet prove
    stet release        # writes the site to site/dist

## Using it

It opens on a gate at Tema, where a 40 ft container clips the inspection booth. The example sites are made up, and the vehicles' dimensions are only typical.

- **Steer** by dragging the white line or its points. That's where the middle of the front axle goes. **Find a way through** moves the points for you, though it may miss a route that exists.
- **Mark** curbs, islands and booths with the tools above the map. Select one to type its measurements.
- **Enter dimensions** under Vehicles, and select those that the route has to suit.
- **Read** the collisions, the steering and hitch limits, the tightest clearance, the cut-in and the swept area under Results. Choose a line to put the truck there, or press Drive.
- **Keep** your work. It's saved in the browser, with Undo, and can be downloaded, opened and printed.

## Questions that the brief leaves open

- *May an overhang swing over a low curb?* Not here. Any touch of any obstacle is a collision.
- *Does a route pass if it clears everything but exceeds a limit?* No. Nor does one with no vehicle selected.
- *Is a near miss a failure?* No. Under the wanted clearance, which starts at 0.3 m, it passes and is called tight.
- *What's travel order across vehicles?* How far the front axle has gone at the first contact. Ties go by the order of the vehicles, and then of the obstacles.

## The rules, and what's proved

These are proved in site/src/rules, for every call that returns. They rest on the measured gap between a body and an obstacle, and on the measured steering and hitch angles. **Those measurements are only tested.**

- **A route passes just when** at least one vehicle is selected, and at each checked step, every selected vehicle's truck and trailer have a gap to every obstacle and are within their limits (report.stet).
- **Collisions are listed in travel order, once for each vehicle and obstacle,** at the first contact. None is left out or made up (run.stet).
- **The trailer never stretches or slips sideways.** It stays on its hitch, with its own dimensions, and moves only by being towed (drive.stet). With rounding taken into account, its axle is within a thousandth of a millimeter of its distance from the hitch, and moves no more than that sideways in a step (towing.stet). That covers steps of up to 1 m, within 10 km of the origin. It isn't proved that every route keeps to those, but a site ends at 1 km, and it's tested that the front axle's steps are at most 10 cm.
- **The tightest clearance** is one that occurs, and no checked step has a smaller one (report.stet).
- **Every step that's past a steering or hitch limit is listed** (limits.stet).
- **Find a way through only offers a route that passes.** That holds because its answer is checked on every call (search.stet).

These are only tested:

- The gap, including the overhanging corners, against a slow measurement and worked examples.
- The angles and the cut-in, against the formulas for a steady turn and for a tractrix.
- The shape of the curve and of rounded curbs, and the swept outline and its area.
- All that the page draws and does, including interrupted drags, bad entries, damaged files and a second tab.

## What it takes for granted

Vehicles drive slowly forward on flat ground, and start out straight. Each body is a rectangle, without mirrors, and a group of axles counts as one. The steering angle is that of the middle of the front axle, and may change at any rate. Only the hitch limit keeps a trailer off its own cab.

Nothing is checked between steps. Gaps are measured to the millimeter, up to 5 m, and are shown rounded down. A route can be up to 500 m long from point to point. It's all checked again at each move of a drag, which gets slow on a long route with many vehicles.

## The code

In site/src, rules/ has plain functions and the claims, state/ has the vars and what changes them, and views/ has the markup, with its styles and its page tests.

The page uses Stet's look, icons, data_table, gestures, undo, uploads, dialog, menus, shortcuts, tabs, toasts and tooltips. It leaves these:

- **zoomable,** apart from its buttons. It's for a picture with edges, and the map shares its drags with what's on it, so it uses gestures, as that guide suggests.
- **panes.** The panel's contents have one good width, and it has to go under the map on a phone and on paper.
- **combobox's MultiSelect.** There are few vehicles, and each needs its own Edit and Remove, so they're a list with checkboxes.
