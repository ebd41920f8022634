# Reviews

## 2027-01-08, at 9b76d22

Places are (east, south). "The weighbridge" is the site of that name in TICKET.md, with both rails as guides.

**What I tried,** on the built page in Chromium:

- 150 generated sites, with turned booths, curbs, islands, guides and made-up trailers, against a separate slow model that followed the line on the map. Every collision, its order and each vehicle's tightest gap agreed. One distance along was 0.1 m off.
- Guides that are hit or under 5 cm off, on the screen and in the printout of two routes.
- Odd numbers in the fields, an entry that's left by a click, Undo in a field, keys under a dialog, and drags that barely move or end off the map.
- Files that are cut short, empty, from a later version or oddly named, 21 plans opened over one another, a second tab, and full storage.
- Searches on long routes with many points.

I found no wrong verdict at a checked step.

### Bugs

**1. A search on a long route takes minutes.**

- *Input:* tick the 40 ft and 20 ft containers. The route has 31 points, (x, 12 sin(x / 25)) for x = 0, 15, … 450, with x / 25 in radians and no headings set. A curb with a corner radius of 30 m runs 2.2 m from that line on each side, measured square to it, with a corner for x = -30, -15, … 480. The route stops short, 0.11 m from a curb. Press Find more room.
- *Right:* an answer in seconds. README.md says that a search takes "a few seconds for the longest route".
- *Seen:* 172 s, on an idle machine, before it offered a green route. Nothing says how far it has got, and a change to the plan stops it with nothing offered. The same lane took 35 s when cut off at x = 240. With all four built-in vehicles and the curbs 2.5 m off, it took 271 s. A straight 500 m route of 26 points, with those four and 50 booths, took 43 s to find nothing.

**2. A half-drawn route overwrites the route of the next plan that's opened.**

- *Input:* at Tema, take up the Route tool, and click (0, 20) and (30, 20). Open Security chicane from Examples, and then press Select.
- *Right:* the chicane keeps its route. README.md says that a half-drawn route "stays with the route where it began", and that if that has left the plan, "the line becomes a new route, and the page says so". That's what happens if Gate with three routes is opened instead.
- *Seen:* the chicane's five-point route is replaced by the two-point line and saved, with no message. So is the route of a file that has a "Route 1", as any plan does whose route hasn't been renamed. Undo brings it back.

### For the owner to decide

These look deliberate, or README.md names them, but each could hurt a user.

- **Should a search be allowed to leave the lane between two guides?** At the weighbridge, move Kiosk to south 2.52, as in the ticket's case 3, and press Find more room. The route turns green, 1.40 m from Kiosk, by going through (25, -5.12), so the truck misses the weighbridge. The page gives no warning.
- **Should a search be allowed to turn the truck at the start and the end?** A drawn route's headings are all Auto, and a search turns those. Draw (0, 0) to (50, 0), with a 4 by 2 m booth at (25, 2), and press Find a way through. The route turns green, but the truck now starts on a bearing of 136° and ends on 44°, where both were 90°. README.md said that the headings were proved to stay, and is now corrected.
- **Should Add a corner keep a rounded curb's shape?** At Tema, select West island's Corner 2, and press Add a corner. The new corner is on the straight side, but the arcs beside it shrink, and the route's least gap to the island goes from 1.67 m to 0.76 m. Corner radius still reads 8. Its tooltip does say that an arc takes at most half of each side.
- **Should a near miss just past the end be tight?** On Empty site, put a 4 by 2 m booth at (56, 2.26). The route is green, "2.60 m from" the booth, though the truck would pass 1 cm from it on driving on. Only a touch counts there.
- **Should the figures show a guide that's hit?** At the weighbridge, move North rail to south -1.2. The route fails, but at the collision the Clearance reading is "5 m or more", and Tightest clearance and By vehicle give 0.35 m.
- **Is 5 cm enough for every vehicle that the form takes?** A green route can still clip something between two checked steps. Take a rigid vehicle 3 m wide, with a 2 m wheelbase, overhangs of 4 m in front and 1 m behind, and a 60° steering limit. Its route is (-20, 0) and (0, 0) on 90°, (2.5, 2.5) on 180°, and (0, 5) and (-20, 5) on 270°. With a guide from (6.33, 4.26) to (9.2, 5.1), it's green, with a least gap of 0.06 m, but my model has its corner clip the guide by 2 mm. It took a front overhang longer than the wheelbase. The two built-in vehicles that I tried stayed under 4 cm.
- **Should a plan be replaced if there's no room to keep it?** Fill the browser's storage, and open Empty site over the weighbridge. The page says both "What you had is kept under Examples" and "Your changes couldn't be saved on this device". After a reload it has Empty site, and the weighbridge, which had been saved, is gone. I filled the storage by hand.
- **Should a number that can't be read get a message?** Type "2,0" for Kiosk's South, in an English browser, and press Tab. The field goes back to 2.6 with no message, and the route stays green. At south 2 it fails.

## 2027-01-08, second review, at 48b30fb

It looks where the first didn't. The code hasn't changed since, so that one's bugs and questions are still open.

**What I tried,** on the built page in Chromium:

- 150 generated routes, with built-in and made-up vehicles, against a separate slow model of the steering, the hitch, the cut-in and the swept area. The angles agreed to 1.5° and the areas to 1%. For the cut-in, see bug 4.
- 85 reversed copies, each laid over its original.
- About 5,000 random clicks, drags, keys and entries, by mouse and by touch, with keys or a second finger during drags. After every 50, I compared the page with itself after Undo, Redo and a reload. Nothing panicked, and no result was stale.
- The time of an edit, with eight long routes, long rounded islands, 400 route points or 300 bollards.
- Printouts as PDFs, with up to eight routes and 16 vehicles, and printing during an entry.
- A tab that comes back by Back or from being frozen, a saved plan from a later version, an entry during a search, and numbers in German and French browsers. No saved work was lost.

I found no wrong verdict for the line that's on the map.

### Bugs

**1. A reversed copy can follow a different line from its original.**

- *Input:* with the 40 ft container and no obstacles, the route is a loop through (0, 0), (40, 0) and (0, 5), with every heading on Auto, as a drawn route's are. Press Copy reversed.
- *Right:* the same line, run backward. That's how a planner checks the way out along the way in.
- *Seen:* the lines are up to 3.3 m apart, with no message. The original reaches south -19.49, and the copy only -16.20, so the copy is checked on other ground.
- *Also:* (0, 0), (30, 0), (14, -62), (42, -44) gets a spike that needs 180° of steering, and fails. Its reversed copy is a smooth S, and passes. Every case that I saw had a turn of over 90° at a point on Auto.

**2. Moving a booth 2 m with the arrow keys can hold the page up for two minutes.**

- *Input:* eight routes, each with the four built-in vehicles. Route n, from 0 to 7, has the points (x, 12 sin(x / 25) + n / 10) for x = 0, 15, … 450, in radians. Two islands with a corner radius of 30 m line the lane. One has the corners (x, 12 sin(x / 25) + 4) for x = -30, -15, … 480, and then (480, 60) and (-30, 60). The other has -4 and -60 in place of 4 and 60. Select a 4 by 2 m booth at (100, 30), and press the right arrow 20 times, at a held key's rate.
- *Right:* seconds. README.md says that a change to what the routes share takes "under a second for eight of the longest".
- *Seen:* 6.5 s for one press, and 121 s for the 20, on an idle machine. Eight straight routes of 500 m, with those vehicles and 50 booths, took 2.3 s and 43 s. This machine took about 0.5 s for a drag's move that README.md puts at 300 ms, so it's slower, but not by enough to explain that.

**3. Printing from the browser throws away an entry, and prints the old verdict.**

- *Input:* open Gate with three routes. Under Site, type 1 for Wanted clearance, and print without leaving the field, and not by the page's Print button. I used Chromium's print to PDF, since a headless browser has no print dialog.
- *Right:* "Every route passes, but 3 are tight", with a wanted clearance of 1 m. The page's own Print button does take the entry. At the least, it should still be in its field afterward.
- *Seen:* the printout has a green "Every route passes", and "Wanted clearance: 0.3 m". Afterward the field reads 0.3, with no message.

**4. The cut-in can be up to 10 cm too small.**

- *Input:* open Turnaround for rejected trucks, and read the 40 ft container's cut-in. Then move Point 5, at the far end of the straight way out, to east -32, and then to -35.
- *Right:* 7.13 m each time, since the turn is the same. That's my model's figure, and the page gives it too for a U-turn of the same radius elsewhere.
- *Seen:* 7.08 m, 7.05 m and 7.11 m. Seven of the 150 generated routes were 7 to 10 cm short. No verdict depends on it.

### For the owner to decide

Undo takes back each of these, but nothing says that they've happened.

- **Should Backspace remove an obstacle while a menu is open?** At Tema, select Inspection booth, open Add a vehicle, and press Backspace, as one might after typing a letter to find an item. The booth goes, and the route turns green.
- **Should a double click remove two vehicles?** At Tema, double-click the 40 ft container's Remove. The 20 ft container moves up under the pointer, and goes too, from every route.
