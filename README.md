# Truck Gate Turning Paths

Drag a truck's route through a gate, and see the ground that its trailer sweeps, with the first curb or booth that it would hit. It's a web page with no server, written in Stet, whose pages are experimental.

    stet run --watch       # serves the page, and prints its address
    stet test --scripts    # needs Node 22.15 or later, and Chromium
    stet prove
    stet release           # writes the site to site/dist

## Using it

It opens on a gate at Tema, where a 40 ft container clips the inspection booth. Another example is a gate with three routes. The example sites are made up, and the vehicles' dimensions are only typical.

- **Steer** by dragging the white line or its points. That's where the middle of the front axle goes.
- **Search** with Find a way through, if the route fails, or Find more room, if it's tight. Each moves the points between the first and the last, and may add some, though it may miss a route that exists. It offers a route that passes, with a better verdict in the gate's order, or the same verdict and more room. Otherwise the route stays, and the page says so. So it prefers a route that doesn't stop short, even one with less room, and offers one that does only in place of one that failed or already stopped short. It stops if you change the plan, or type in a route point's field.
- **Mark** curbs, islands and booths with the tools above the map. Select one to type its measurements. A number that's out of range is refused, and told its range. Taking up another tool finishes a half-drawn line, and Escape drops it. A name that's outside its obstacle is tied to it by a line, and goes to another side if it would run off the map.
- **Without a pointer,** use the Site tab to select anything, or to add a curb or a booth in the middle of the map. A selected point or corner has a button to add another.
- **Enter dimensions** under Vehicles, and select those that the open route has to suit. The form stays open whatever another tab does. If that has changed or removed the vehicle, Save adds yours as a new one, and says so. A tick isn't a change to a vehicle, and Save keeps it.
- **Read** the collisions, the steering and hitch limits, the tightest clearance, the cut-in and the swept area under Results. Choose a line to put the truck there, or press Drive.
- **Keep** your work. It's saved in the browser, with Undo, and can be downloaded, opened and printed. A printout has a scale bar, the wanted clearance, and each selected vehicle's dimensions and limits. Printing, by the page's button or the browser's own command, first takes an entry that's under way, though the vehicle form waits for Save. The last 20 plans that you've opened something over are under Examples, newest first.

## Several routes

A plan has one to eight named routes, which share its obstacles, its vehicles and its wanted clearance. Four rules always hold:

- The gate is green only if every route, open or not, is green on the site as it now stands.
- Each route has just the results that it would have alone in a plan, and changing one never changes another.
- A half-drawn line never replaces any route but the one where it began.
- A reversed copy covers the same line as its original, to within 1 cm.

The rest are these.

- **Under Routes,** add a straight route in the middle of the map, or copy, copy reversed, rename or remove the open one. A reversed copy has the points backward, with any set heading turned 180°. An Auto heading becomes a set one only if the line would otherwise move by over 8 mm, as it can near a sharp turn. A new route goes last, opens, and takes the first free name of "Route 1", "Route 2" and so on. A ninth route, a blank or taken name, and removing the only route are refused, with the reason. A name is taken even if its capitals differ. A straight route is 40 m long, and runs east.
- **Each route has its own ticked vehicles,** starting from the open route's. A new vehicle is ticked only for the open route. Editing or removing one affects them all.
- **One route is open,** and the verdict, the results, the sweep, Drive, editing and the search apply to it alone. The others are thin, named lines, which are red if they fail. Each has an arrow near its name, which shows the way that it runs. Opening another stops a search. An entry or a half-drawn route stays with the route where it began: opening, adding, renaming or removing a route finishes it there first, and drops a lone point.
- **A half-drawn route becomes a new one,** and the page says so, if a plan has been opened since it began, from Examples, from a file or by Redo, whatever the routes are named. So it does if its route's name has left the plan, even for a while, or another tab has changed that route's points or headings. A ninth route is still refused. A plan that another tab opens is only known by that, so a route there with the same name and points counts as the same route.
- **The gate's verdict** gives the worst result, and how many routes have it. From the worst, a route fails, has no vehicle, stops short, is tight, or passes. Choose a route in the list under it to open that one. If the list has to scroll, it brings the open route into sight whenever that or the list's size changes. Trucks on different routes never hit each other.
- **A selected obstacle** shows each route's least gap to it. While an obstacle is dragged, the other routes and the gate say that they're waiting.
- **Undoing or redoing** a change to one route opens it, if it's there. For any other step, such as adding a vehicle or loading a plan, the route of the same name stays open. Opening a route isn't a change, and doesn't reach other tabs. After another tab's change, the route of the same name stays open. If the open route goes, or a plan is loaded, the first opens.
- **A file** with any bad route is refused whole. A plan that was saved before there were several routes opens as "Route 1", with its ticks. An older copy of the page can't read what this one saves.
- **The printout** of several routes gives the gate's verdict and list, then each route's own map, verdict and results, and then each ticked vehicle's dimensions, once. Each map takes in the whole site, whatever is in view on the screen. A single route is printed with the screen's map.

## Guides

A guide is a curb, an island or a booth that's built to be close, such as a weighbridge's rail. Select one, and tick Guide. Four rules always hold:

- A guide is still an obstacle. Touching one fails the route, and one that's ahead makes it stop short. Passing under 5 cm from one is tight, and the verdict then names the guide, its gap and the place.
- A plan with no guides has just the results that it had before there were any.
- Ticking Guide moves nothing, and changes no obstacle's own least gap.
- A search never takes a route to the other side of a guide that its line didn't cross.

The rest are these.

- **A guide is left out of the clearance at 5 cm or more.** The wanted clearance applies only to the other obstacles. A selected guide still shows each route's least gap to it.
- **At any step where it's hit or under 5 cm off, its gap counts** as any obstacle's would: in the chart, the Clearance reading, the map's mark, Tightest clearance, By vehicle, the gate's list and the printout, which then says so. A tight verdict leads with the least gap that counts, and says that under 5 cm is tight even at a guide.
- **If no guide counts, and nothing else comes within 5 m,** a passing verdict and Tightest clearance say "Apart from guides, nothing comes within 5 m." The other figures read "5 m or more".
- **A search** looks for room from the other obstacles, and only tries to keep over 5 cm from a guide. It never offers more room, with the same verdict, by going further into those 5 cm. It offers a line only if no guide lies between that and the one that it started from.
- **A guide that the starting line crosses has no side,** so a search may pass it on either, and could leave a weighbridge that way. Nor has a rail that lies right along the line. One that the line only touches, or that only the vehicle's body hits, does have a side.
- **A guide has cross marks** along its outline, and "(guide)" after its name on the map. The Site tab's list says "Guide", and the printout names the plan's guides, if it has any.
- **The tick belongs to the obstacle,** so it's the same for every route, and stays when that's moved, reshaped or renamed. It's one step for Undo, and is saved and downloaded with the plan. A new obstacle isn't a guide, and nor is any in the examples or in an older plan. A copy of the page from before there were guides drops the ticks.

## Settled questions

The brief leaves these open, and the owner has settled them.

- *Should a touch between two checked steps fail?* No. The verdict rests on the checked steps, as the brief says. Near full lock, a built-in vehicle's corner passes 4 cm outside where it's checked, so a route can pass with a few centimeters to spare and still clip a booth's corner. So any pass with under 5 cm is called tight.
- *Should a pass with under 5 cm from a guide be green?* No, it stays tight. A corner can clip a guide between two checked steps, as it can anything else.
- *Should a route fail if it ends before the trailer is through?* No, since it may rightly end at a barrier. But if it passes, each selected vehicle is driven on from its end, in 10 cm steps, and the first touch makes the verdict an amber "stops short", which wins over "tight". The page looks only straight ahead, on the curve's last heading, and only for that vehicle's own length. All else covers just the drawn route.
- *Should a trailer that touches its own cab fail?* Only if it's past its hitch limit. That limit is all that keeps a trailer off its cab.
- *May an overhang swing over a low curb?* No. Any touch of any obstacle is a collision.
- *Does a route pass if it clears everything but exceeds a limit?* No. Nor does one with no vehicle selected.
- *Is a near miss a failure?* No. Under the wanted clearance, which starts at 0.3 m and doesn't apply to guides, or under 5 cm whatever is wanted, it passes and is called tight. Under half a millimeter, it counts as a touch.
- *Is an island solid where it overlaps itself?* Yes, just as the map fills it.
- *What's travel order across vehicles?* How far the front axle has gone at the first contact. Ties go by the order of the vehicles, and then of the obstacles.
- *What's the cut-in measured to?* The last one and a half vehicle lengths of the front axle's line.
- *Do the limits stand?* Yes: a route of 500 m, gaps of up to 5 m, a drag's speed, the 15 mm drift and the minute that a crash can lose. They're under "What it takes for granted".

## The rules, and what's proved

These are proved in site/src/rules, with rounding taken into account, for every call that returns. They cover only the checked steps, so a corner can still clip something between two of them. That the page shows these results correctly is only tested.

- **A route passes just when** at least one vehicle is selected, and at each checked step, every selected vehicle's truck and trailer have a gap to every obstacle and are within their limits (report.stet). Measuring the hitch's angle is only tested.
- **A pass is tight just when** a vehicle comes under 5 cm from any obstacle, or under the wanted clearance from one that isn't a guide. Such a route is never green (outcome.stet). Turning the wanted clearance into millimeters is only tested.
- **A pass stops short just when** a selected vehicle would touch an obstacle at a step of driving straight on, so it's never green then (outcome.stet). The touch that's given is the first, and ties go by vehicle and then by obstacle (ahead.stet). Where those steps lie is only tested: 10 cm apart, along the curve's last heading, for the vehicle's own length.
- **The checked steps are at most 10 cm apart,** give or take 0.1 mm, from the route's first point to its last (curve.stet). The curve's shape in between is only tested.
- **A gap is the true distance, to within a millimeter,** from any part of a body, overhangs included, to any part of an obstacle's outline, up to 5 m. So any touch is a collision, and so is a body whose middle is inside a booth or an island. Nothing else is, unless it's under a millimeter away (clearance.stet). Three things are only tested: the outline that's made from a booth or a curb, that it stays near the site, as the proof needs, and what counts as inside it.
- **Collisions are listed in travel order, once for each vehicle and obstacle,** at the first contact. Ties go by vehicle and then by obstacle. None is left out or made up (run.stet). The distance along the route that's given for each is only tested.
- **The trailer never stretches or slips sideways,** and nor does the truck, for any vehicle and route that the page accepts. The trailer stays on its hitch, with its own dimensions. Its axle is within a thousandth of a millimeter of its distance from the hitch, and in a step moves no more than that across its mean heading (report.stet, drive.stet). That it never flips end for end, or jumps further than its hitch moves, is only tested.
- **A vehicle starts out straight,** on the heading of the route's first point. That this is the compass bearing that was typed, and that the curve sets off that way too, are only tested.
- **The steering angle** is the turn from the truck's heading to the way that its front axle goes, over a step or at its end, whichever is sharper (drive.stet). The curve's direction there is only tested, as is that this finds the most that a truck needs, to 0.2°.
- **The tightest clearance** is a gap that occurs and counts, and no checked step has a smaller one that counts (report.stet). A gap counts unless it's to a guide and is 5 cm or more. So it never hides a touch or a gap of under 5 cm, and nor do a vehicle's own figures, at a step or over the route (run.stet), or the one in the gate's list (summary.stet). That the page tells those figures which obstacles are guides is only tested.
- **Which obstacles are guides makes no difference** to where the vehicles go, to any obstacle's gaps, to the collisions or to whether the route passes (report.stet). That the tick changes nothing else in the plan is only tested.
- **Every step that's past a steering or hitch limit is listed, once, and no other.** Each line is a whole stretch, with that vehicle's limit and the worst angle in the stretch, and they're in the order in which they begin (limits.stet). That a line has the right joint's name is only tested.

These are proved of a plan's routes together.

- **The gate is green only if every route is,** when it's checked alone on the site as it now stands (gate.stet). An earlier result is reused only if the route's points, its ticked vehicles, the obstacles and the wanted clearance haven't changed (summary.stet). The gate has a verdict just when every route's result is up to date.
- **The gate's verdict is the worst result, with the number of routes that have it** (gate.stet). Which result is worse than which is only tested.
- **A route is checked on the whole site, with just the vehicles that are ticked for it** (plan.stet), and the other routes make no difference (routes.stet).
- **Changing one route leaves the others as they were,** if it's by adding, renaming or removing it (routes.stet), or by dragging, nudging or removing a point (editing.stet). For a tick, a point's fields, a drawn route and a search, that's only tested, as is that the page changes the route that's open.
- **A new route goes last, with the ticks of the one that it starts from.** A ninth route is refused, and so is removing the only one. If adding, renaming or removing a route is refused, the plan stays as it was (routes.stet). Which names are refused, a new route's name, and a reversed copy's points and line are only tested.
- **A new vehicle is ticked for one route alone,** and removing a vehicle changes no other vehicle's ticks (plan.stet).
- **A route's least gap to an obstacle** is one that occurs, and no checked step has a smaller one (report.stet, summary.stet). That the list's tightest clearance is the least of those that count is only tested.

**A plan has one to eight routes, whose names differ and aren't blank.** That's checked on every change, and whenever a plan is read (plan.stet).

**A search only offers a route that passes, and never one with a worse verdict,** in the gate's order, **or one that's on the other side of a guide.** That holds because what it finds is checked on every call (search.stet). It's proved that the first and last points stay put, and keep any heading that you've set. A heading that's left on Auto can turn, so the truck may start or end facing another way. It's also proved that the gate's verdict gets no worse if no route's does (gate.stet). The rest is only tested: telling which side of a guide a line is on, and whether it crosses one, that it finds a route, which of several it prefers, how near to a guide it goes, and that it offers none that's merely as good.

These are only tested. The first five use generated sites or routes as well as worked examples, and the generated vehicles reach the ends of every range in the form.

- The outlines of turned booths, rounded curbs, and islands with notches or overlaps, by comparing their gaps with a slow model's.
- The angles and the path of the last axle, against a slow model and the formulas for a steady turn and for a tractrix.
- That a vehicle which drives on goes where a slow model's does, by the posts that each would touch.
- That the curve visits each point, sets off on its first heading and arrives on its last.
- That the swept outline has the ground that a body covers at any step, and no ground that none passes over. That's compared along lines 44 cm apart, to 0.01 mm for the first and 2 mm for the second. The rougher outline that's shown during a drag isn't compared.
- The cut-in and the swept area, on straight runs and circles.
- All that the page draws and does, including interrupted drags and entries, using the keyboard alone, bad entries, damaged files, older plans, a second tab, which route is open, the printout and where names and arrows go. That includes which heading and color the verdict gets for each outcome.

## What it takes for granted

Vehicles drive slowly forward on flat ground, and start out straight. Each body is a rectangle, without mirrors, and a group of axles counts as one. The steering angle is that of the middle of the front axle, and may change at any rate.

Gaps are measured to the millimeter, up to 5 m, and are shown rounded down. A rounded corner is made of straight pieces, which cut up to 0.4 mm inside its arc, too little to hide a touch. Taking 10 cm steps has put the last axle about 0.1 mm off its true path for the built-in vehicles, and up to 15 mm for a 1 m wheelbase with its hitch 5 m behind.

A route can be up to 500 m long from point to point. The open one is all checked again at each move of a drag, which takes about 50 ms at Tema, and up to 300 ms for 500 m with four vehicles and fifty booths. That's the same with eight routes as with one. A change to what they share checks them all, which takes about 100 ms for eight at Tema. A search takes under half a second at Tema or in a short lane. Both take far longer on long routes, as "Known limits" says.

A browser that crashes can lose its last minute of changes.

## Known limits

Two reviews found these, and the owner has chosen to leave them as they are. REVIEWS.md has their inputs.

- **A long search takes minutes,** and doesn't say how far it has got. A winding lane of 475 m, with 31 points between rounded curbs, takes about 3 minutes for two vehicles, and 5 for four.
- **Moving an obstacle among long routes holds up the page.** With eight routes of about 500 m and four vehicles, each press of an arrow key, like any change to the site, takes about 2 s among fifty booths, and 4 to 7 s between two long rounded islands. So moving a booth 2 m by the arrows can take two minutes.
- **A search can turn an Auto heading at either end,** so the truck may start or end facing another way. Set the heading to keep it.
- **Only a touch counts past a route's end.** A near miss there isn't called tight.
- **5 cm isn't enough for every vehicle that the form takes.** One whose front overhang is longer than its wheelbase can clip something between two checked steps on a green route.
- **The cut-in can be up to 10 cm too small.** No verdict depends on it.
- **Add a corner can reshape a rounded curb,** since the arcs beside the new corner may shrink. Corner radius reads the same.
- **If the browser's storage is full,** a plan that you open something over can be lost, though the page says that it's kept.
- **A number that can't be read,** such as "2,0" in an English browser, is dropped with no message.
- **Backspace removes what's selected even while a menu is open,** and a double click on a vehicle's Remove removes two. Undo brings them back.

Apart from those, Copy reversed is instant for a usual route, but can take up to 12 s for one with nearly 500 sharp turns.

## The code

In site/src, rules/ has plain functions and the claims, rules/proofs/ has the longer proofs, state/ has the vars and what changes them, and views/ has the markup, with its styles and its page tests. test/ has a script that prints from Chromium itself. A `Plan` is what's saved. A `Trip` is one of its routes as if it were alone, a `Check` has all of a trip's results, and a `Summary` has the few that are kept for every route.

The page uses Stet's look, icons, data_table, gestures, undo, uploads, dialog, menus, shortcuts, tabs, toasts and tooltips. It leaves these:

- **zoomable,** apart from its buttons. It's for a picture with edges, and the map shares its drags with what's on it, so it uses gestures, as that guide suggests.
- **data_table,** for the printout's dimensions. A truck and a trailer have different figures, and paper can't be sorted, so they're labeled lists. So are a selected obstacle's gaps, which go two to a line to fit under its fields.
- **panes.** The panel's contents have one good width, and it has to go under the map on a phone and on paper.
- **combobox's MultiSelect.** There are few vehicles, and each needs its own Edit and Remove, so they're a list with checkboxes.
