# Truck Gate Turning Paths

This page shows a planner whether a truck can get through a gate. You mark the curbs and booths, choose the vehicles, and drag a route for the front axle to follow. The page tows each trailer along that route, and shows the ground that it sweeps and the first thing that it would hit. It runs in a browser, with no server, and is written in Stet, whose pages are experimental.

## Start it, and check a route

You need Stet, and Node 22.15 or later. Run this in the project's folder, and open the address that it prints.

    stet run --watch

1. The page opens on a gate at Tema. The verdict is "Route fails", with "First collision: 40 ft container hits Inspection booth, 41.3 m along."
2. Press Drive, and watch the trailer cut inside the turn and clip the booth.
3. Press Find a way through. The page moves three of the route's points, and the verdict becomes "Route passes", with "40 ft container comes closest, 0.55 m from Inspection booth."
4. Press Undo, and try it yourself by dragging the white line or its points. That line is where the middle of the front axle goes.

For a gate of your own, open Empty site under Examples, mark its curbs and booths with the tools above the map, and enter your trucks under Vehicles. The example sites are made up, and the vehicles' dimensions are only typical.

A green verdict means that the route passes with room. An amber one means that it passes, but is *tight*, or *stops short* of something that the truck would hit on driving on. A plan can have several routes, and the *gate's* verdict is the worst of theirs. Something that's built to be close, such as a weighbridge's rail, can be marked as a *guide*.

## What's proved, and what's only tested

The arithmetic behind a verdict is proved, with rounding taken into account, for every call that returns. That the page shows its results correctly is only tested. The proofs cover just the checked steps along a route, so a corner can still clip something between two of them. The files named here are in site/src/rules.

### Proved of a route

- **It passes just when** rule 1 below says so (report.stet). Measuring the hitch's angle is only tested.
- **A pass is tight, or stops short, just when** rules 2 and 3 say so, and it's never green then (outcome.stet). The touch ahead that's given is the first, and ties go by vehicle and then by obstacle (ahead.stet). Turning the wanted clearance into millimeters, and where the steps past the end lie, are only tested.
- **The checked steps are at most 10 cm apart,** give or take 0.1 mm, from the route's first point to its last (curve.stet). The curve's shape in between is only tested.
- **A gap is the true distance, to within a millimeter,** from any part of a body, overhangs included, to any part of an obstacle's outline, up to 5 m. So any touch is a collision, and so is a body whose middle is inside a booth or an island. Nothing else is, unless it's under a millimeter away (clearance.stet). Three things are only tested: the outline that's made from a booth or a curb, that it stays near the site, as the proof needs, and what counts as inside it.
- **Each collision is listed once, at its first contact and in travel order,** and none is left out or made up (run.stet). The distance along the route that's given for each is only tested.
- **The trailer never stretches or slips sideways,** and nor does the truck, for any vehicle and route that the page accepts. The trailer stays on its hitch, with its own dimensions. Its axle is within a thousandth of a millimeter of its distance from the hitch, and in a step moves no more than that across its mean heading (report.stet, drive.stet). That it never flips end for end, or jumps further than its hitch moves, is only tested.
- **A vehicle starts out straight,** on the heading of the route's first point. That this is the compass bearing that was typed, and that the curve sets off that way too, are only tested.
- **The steering angle** is the turn from the truck's heading to the way that its front axle goes, over a step or at its end, whichever is sharper (drive.stet). The curve's direction there is only tested, as is that this finds the most that a truck needs, to 0.2°.
- **Every step that's past a steering or hitch limit is listed, once, and no other.** Each line is a whole stretch, with that vehicle's limit and the worst angle in the stretch, and they're in the order in which they begin (limits.stet). That a line has the right joint's name is only tested.
- **The tightest clearance is the least of the gaps that count,** by rule 2. That holds for the route, for each vehicle, at each step (report.stet) and in the gate's list (summary.stet). A route's least gap to one obstacle is likewise one that occurs, with none smaller. That the earliest of two equal gaps is given is only tested.
- **Which obstacles are guides makes no difference** to where the vehicles go, to any obstacle's gaps, to the collisions or to whether the route passes (report.stet). That the tick changes nothing else in the plan is only tested.

### Proved of a plan's routes together

- **The gate is green only if every route is** (gate.stet), and it has a verdict just when every route's result is up to date. An earlier result is reused only if the route's points, its ticked vehicles, the obstacles and the wanted clearance haven't changed (summary.stet).
- **The gate's verdict is the worst result, with the number of routes that have it,** and it gets no worse if no route's does (gate.stet). Which result is worse than which is only tested.
- **A route is checked on the whole site, with just the vehicles that are ticked for it** (plan.stet), and the other routes make no difference (routes.stet).
- **Changing one route leaves the others as they were,** if it's by adding, renaming or removing it (routes.stet), or by dragging, nudging or removing a point (editing.stet). For a tick, a point's fields, a drawn route and a search, that's only tested, as is that the page changes the route that's open.
- **A new route goes last, with the ticks of the one that it starts from.** A ninth route is refused, and so is removing the only one. A refusal to add, rename or remove a route leaves the plan as it was (routes.stet). Which names are refused, and a new route's name, are only tested.
- **A new vehicle is ticked for one route alone,** and removing a vehicle changes no other vehicle's ticks (plan.stet).
- **A search leaves the first and last points as they are,** with any heading that you've set (search.stet).

### Checked each time

- **What a search offers keeps rule 10,** because it's checked on every call (search.stet). Telling which side of a guide a line is on, and whether it crosses one, is only tested. So is that a search finds a route, which of several it prefers, how near to a guide it goes, and that it offers none that's merely as good.
- **A plan has one to eight routes, whose names differ and aren't blank.** That's checked on every change, and whenever a plan is read (plan.stet).

### Only tested

The first five use generated sites or routes as well as worked examples, and the generated vehicles reach the ends of every range in the form.

- The gaps to turned booths, rounded curbs, and islands with notches or overlaps are compared with a slow model's.
- The angles and the path of the last axle are compared with a slow model, and with the formulas for a steady turn and for a tractrix.
- A vehicle that drives on touches the same posts as a slow model's does.
- The curve visits each point, sets off on its first heading and arrives on its last.
- The swept outline has the ground that a body covers at any step, and no ground that none passes over. That's compared along lines 44 cm apart, to 0.01 mm for the first and 2 mm for the second. The rougher outline that's shown during a drag isn't compared.
- The cut-in and the swept area are tested on straight runs and circles.
- A reversed copy's points and line are tested, and so is which route a half-drawn line replaces.
- All that the page draws and does is tested, including each verdict's heading and color, interrupted drags and entries, using the keyboard alone, bad entries, damaged files, older plans, a second tab, which route is open, the printout and where names and arrows go.

## Rules that always hold

1. **A route passes just when** at least one vehicle is selected, and at each checked step, every selected vehicle's truck and trailer clear every obstacle, guides included, and are within their limits.
2. **A gap of under 5 cm always counts.** It makes a pass tight, and no figure hides it, whatever the obstacle and whatever clearance is wanted. Any other gap to a guide is left out. One to any other obstacle counts, and makes a pass tight if it's under the wanted clearance.
3. **A pass stops short just when** a selected vehicle would touch an obstacle, guides included, on driving straight on from the route's end. It's driven in 10 cm steps, on the curve's last heading, for its own length.
4. **The trailer never stretches or slips sideways.**
5. **Collisions are listed in travel order,** once for each vehicle and obstacle.
6. **The gate is green only if every route is,** open or not, on the site as it now stands.
7. **Each route has just the results that it would have alone in a plan,** and changing one never changes another.
8. **A half-drawn line never replaces any route but the one where it began.**
9. **A reversed copy covers the same line as its original,** to within 1 cm.
10. **A search only offers a route that passes,** and never one with a worse verdict, or one on the other side of a guide that the starting line didn't cross.
11. **Ticking Guide moves nothing,** and changes no obstacle's own least gap.

## The other rules

### Marking the site, and entering vehicles

- **Select a curb, an island or a booth** to type its measurements. A number that's out of range is refused, and told its range. A name that's outside its obstacle is tied to it by a line, and goes to another side if it would run off the map.
- **Taking up another tool** finishes a half-drawn line, and Escape drops it.
- **Without a pointer,** use the Site tab to select anything, or to add a curb or a booth in the middle of the map. A selected point or corner has a button to add another.
- **The vehicle form** stays open whatever another tab does. If that has changed or removed the vehicle, Save adds yours as a new one, and says so. A tick isn't a change to a vehicle, and Save keeps it.

### Reading the results

- **Results** has the collisions, the steering and hitch limits, the tightest clearance, the cut-in and the swept area. Choose a line to put the truck there.
- **The figures for clearance** are the chart, the Clearance reading, the map's mark, Tightest clearance, By vehicle, the gate's list and the printout. Each takes just the gaps that count, step by step, and a tight verdict leads with the least of those.
- **If a guide's gap counts,** a passing verdict names the guide, its gap and the place, and says why it's tight. The printout says that the gap counts.
- **If there are guides, and no gap that counts is under 5 m,** a passing verdict and Tightest clearance say "Apart from guides, nothing comes within 5 m." The other figures read "5 m or more".
- **A selected obstacle** shows each route's least gap to it, even if it's a guide.

### Guides

- **To make a guide,** select a curb, an island or a booth, and tick Guide. It then has cross marks along its outline, and "(guide)" after its name on the map. The Site tab's list says "Guide", and the printout names the plan's guides.
- **The tick belongs to the obstacle,** so it's the same for every route, and stays when that's moved, reshaped or renamed. It's one step for Undo, and is saved and downloaded with the plan. A new obstacle isn't a guide, and nor is any in the examples.

### Searching

- **Find a way through** is offered if the route fails, and **Find more room** if it's tight. Each moves the points between the first and the last, and may add some, though it may miss a route that exists.
- **What's offered has a better verdict,** or the same verdict and more room. Otherwise the route stays, and the page says so. So a search prefers a route that doesn't stop short, even one with less room.
- **Room is measured from the obstacles that aren't guides.** A search only tries to keep far enough from a guide that its gap doesn't count. It never offers more room, with the same verdict, by making a guide's gap count, or by narrowing one that does.
- **A guide has no side** if the starting line crosses it, or if it's a rail that lies right along that line. A search may pass it either way, and could leave a weighbridge by doing so. One that the line only touches, or that only the vehicle's body hits, does have a side.
- **A search stops** if you change the plan, type in a route point's field, or open another route.

### Several routes

A plan's routes share its obstacles, its vehicles and its wanted clearance. Trucks on different routes never hit each other. One of the examples is a gate with three routes.

- **Under Routes,** add a straight route in the middle of the map, or copy, copy reversed, rename or remove the open one. A new route goes last, opens, and takes the first free name of "Route 1", "Route 2" and so on. A straight one is 40 m long, and runs east. A ninth route, a blank or taken name, and removing the only route are refused, with the reason. A name is taken even if its capitals differ.
- **A reversed copy** has the points backward, with any set heading turned 180°. An Auto heading becomes a set one only if the line would otherwise move by over 8 mm, as it can near a sharp turn.
- **Each route has its own ticked vehicles,** starting from the open route's. A new vehicle is ticked only for the open route. Editing or removing one affects them all.
- **One route is open,** and the verdict, the results, the sweep, Drive, editing and the search apply to it alone. The others are thin, named lines, which are red if they fail. Each has an arrow near its name, which shows the way that it runs.
- **The gate's verdict** gives the worst result, and how many routes have it. From the worst, a route fails, has no vehicle, stops short, is tight, or passes. While an obstacle is dragged, the other routes and the gate say that they're waiting.
- **Choose a route in the gate's list** to open it. That isn't a change, and doesn't reach other tabs. If the list has to scroll, it brings the open route into sight whenever that or the list's size changes.
- **Undoing or redoing** a change to one route opens it, if it's there. After any other step that's undone or redone, such as adding a vehicle or loading a plan, or after another tab's change, the route of the same name stays open. If the open route goes, or a plan is loaded, the first opens.
- **An entry or a half-drawn route stays with the route where it began.** Opening, adding, renaming or removing a route finishes it there first, and drops a lone point.
- **A half-drawn route becomes a new one,** and the page says so, if a plan has been loaded since it began, from Examples, from a file or by Redo, whatever the routes are named. So it does if its route's name has left the plan, even for a while, or another tab has changed that route's points or headings. A ninth route is still refused.

### Keeping and printing

- **Your work is saved in the browser,** with Undo, and can be downloaded and opened again. The last 20 plans that you've loaded something over are under Examples, newest first.
- **A file** with any bad route is refused whole. A plan that was saved before there were several routes opens as "Route 1", with its ticks, and one from before there were guides has none. A copy of the page from before there were several routes can't read what this one saves, and one from before there were guides drops the Guide ticks.
- **Printing,** by the page's button or the browser's own command, first takes an entry that's under way, though the vehicle form waits for Save.
- **A printout** has a scale bar, the wanted clearance, and each ticked vehicle's dimensions and limits. A single route is printed with the screen's map. For several, it gives the gate's verdict and list, then each route's own map, verdict and results, and then the vehicles, once each. Each of those maps takes in the whole site, whatever is in view on the screen.

## Settled questions

The brief leaves these open, and the owner has settled them.

- *Should a touch between two checked steps fail?* No. The verdict rests on the checked steps, as the brief says. Near full lock, a built-in vehicle's corner passes 4 cm outside where it's checked, so a route can pass with a few centimeters to spare and still clip a booth's corner. That's the reason for rule 2.
- *Should a pass with under 5 cm from a guide be green?* No. A corner can clip a guide between two checked steps, as it can anything else.
- *Should a route fail if it ends before the trailer is through?* No, since it may rightly end at a barrier. It stops short instead, by rule 3, and that wins over "tight". All else covers just the drawn route.
- *Should a trailer that touches its own cab fail?* Only if it's past its hitch limit. That limit is all that keeps a trailer off its cab.
- *May an overhang swing over a low curb?* No. Any touch of any obstacle is a collision.
- *Does a route pass if it clears everything but exceeds a limit?* No. Nor does one with no vehicle selected.
- *Is a near miss a failure?* No, it passes, and rule 2 says when it's tight. The wanted clearance starts at 0.3 m. A miss by under half a millimeter counts as a touch.
- *Is an island solid where it overlaps itself?* Yes, just as the map fills it.
- *What's travel order across vehicles?* It goes by how far the front axle has gone at the first contact. Ties go by the order of the vehicles, and then of the obstacles.
- *What's the cut-in measured to?* It's measured to the last one and a half vehicle lengths of the front axle's line.
- *Do the limits stand?* Yes: a route of 500 m, gaps of up to 5 m, a drag's speed, the 15 mm drift and the minute that a crash can lose. They're under "What it takes for granted".

## What it takes for granted

Vehicles drive slowly forward on flat ground. Each body is a rectangle, without mirrors, and a group of axles counts as one. The steering angle is that of the middle of the front axle, and may change at any rate.

Gaps are measured to the millimeter, up to 5 m, and are shown rounded down. A rounded corner is made of straight pieces, which cut up to 0.4 mm inside its arc, too little to hide a touch. Taking 10 cm steps has put the last axle about 0.1 mm off its true path for the built-in vehicles, and up to 15 mm for a 1 m wheelbase with its hitch 5 m behind.

A route can be up to 500 m long from point to point. The open one is all checked again at each move of a drag, which takes about 50 ms at Tema, and up to 300 ms for 500 m with four vehicles and fifty booths. That's the same with eight routes as with one. A change to what they share checks them all, which takes about 100 ms for eight at Tema. A search takes under half a second at Tema or in a short lane.

A browser that crashes can lose its last minute of changes.

## Known limits

The owner has chosen to leave these as they are.

- **A long search takes minutes,** and doesn't say how far it has got. A winding lane of 475 m, with 31 points between rounded curbs, takes about 3 minutes for two vehicles, and 5 for four.
- **Moving an obstacle among long routes holds up the page.** With eight routes of about 500 m and four vehicles, each press of an arrow key, like any change to the site, takes about 2 s among fifty booths, and 4 to 7 s between two long rounded islands. So moving a booth 2 m by the arrows can take two minutes.
- **Copy reversed can take up to 12 s** for a route with nearly 500 sharp turns, though it's instant for a usual one.
- **A search can turn an Auto heading at either end,** so the truck may start or end facing another way. Set the heading to keep it.
- **Only a touch counts past a route's end.** A near miss there isn't called tight.
- **5 cm isn't enough for every vehicle that the form takes.** One whose front overhang is longer than its wheelbase can clip something between two checked steps on a green route.
- **The cut-in can be up to 10 cm too small.** No verdict depends on it.
- **Add a corner can reshape a rounded curb,** since the arcs beside the new corner may shrink. Corner radius reads the same.
- **A half-drawn line can replace a route in a plan that another tab has loaded,** if that has the same name and points as the route where the line began. This tab takes the two for the same route.
- **A file may have routes named "In" and "IN",** though a rename to that is refused.
- **If the browser's storage is full,** a plan that you load something over can be lost, though the page says that it's kept.
- **A number that can't be read,** such as "2,0" in an English browser, is dropped with no message.
- **Backspace removes what's selected even while a menu is open,** and a double click on a vehicle's Remove removes two. Undo brings them back.

## The code

    stet test --scripts    # runs the tests, which need Chromium too
    stet prove             # proves the claims
    stet release           # writes the site to site/dist

A `Plan` is what's saved. A `Trip` is one of its routes as if it were alone, a `Check` has all of a trip's results, and a `Summary` has the few that are kept for every route. In the code, a plan is *loaded*, and only a route is *open*.

- **site/src/rules** has plain functions and the claims, with the longer proofs in proofs/. tightest.stet says which gaps count. search.stet walks a search's stages, penalty.stet scores its trials, and ranking.stet compares what it finds. origin.stet follows the route where a half-drawn line began.
- **site/src/state** has the vars and what changes them. Every change to the plan goes through work.stet.
- **site/src/views** has the markup, with its styles and its page tests. The verdicts' wording is in verdict_words.stet, and the page tests share their helpers in steps.tests.
- **test** has a script that prints from Chromium itself.

The page uses Stet's look, icons, data_table, gestures, undo, uploads, dialog, menus, shortcuts, tabs, toasts and tooltips. It leaves these:

- **zoomable,** apart from its buttons. It's for a picture with edges, and the map shares its drags with what's on it, so it uses gestures, as that guide suggests.
- **data_table,** for the printout's dimensions. A truck and a trailer have different figures, and paper can't be sorted, so they're labeled lists. So are a selected obstacle's gaps, which go two to a line to fit under its fields.
- **panes.** The panel's contents have one good width, and it has to go under the map on a phone and on paper.
- **combobox's MultiSelect.** There are few vehicles, and each needs its own Edit and Remove, so they're a list with checkboxes.
