# Reviews

## 2027-01-08, at 9b76d22

Places are (east, south). "The weighbridge" is the site of that name in TICKET.md, with both rails as guides.

**What I tried,** on the built page in Chromium:

- 150 generated sites, with turned booths, curbs, islands, guides and made-up trailers, against a separate slow model that followed the line on the map. Every collision, its order and each vehicle's tightest gap agreed. One distance along was 0.1 m off.
- Guides that are hit or under 5 cm off, on the screen and in the printout of two routes.
- Odd numbers in the fields, an entry that's left by a click, Undo in a field, keys under a dialog, and drags that barely move or end off the map.
- Files that are cut short, empty, from a later version or oddly named, 21 plans opened over one another, a second tab, and full storage.
- Searches on long routes with many points.

I found no wrong verdict at a checked step.

### Bugs

**1. A search on a long route takes minutes.**

- *Input:* tick the 40 ft and 20 ft containers. The route has 31 points, (x, 12 sin(x / 25)) for x = 0, 15, … 450, with x / 25 in radians and no headings set. A curb with a corner radius of 30 m runs 2.2 m from that line on each side, measured square to it, with a corner for x = -30, -15, … 480. The route stops short, 0.11 m from a curb. Press Find more room.
- *Right:* an answer in seconds. README.md says that a search takes "a few seconds for the longest route".
- *Seen:* 172 s, on an idle machine, before it offered a green route. Nothing says how far it has got, and a change to the plan stops it with nothing offered. The same lane took 35 s when cut off at x = 240. With all four built-in vehicles and the curbs 2.5 m off, it took 271 s. A straight 500 m route of 26 points, with those four and 50 booths, took 43 s to find nothing.

**2. A half-drawn route overwrites the route of the next plan that's opened.**

- *Input:* at Tema, take up the Route tool, and click (0, 20) and (30, 20). Open Security chicane from Examples, and then press Select.
- *Right:* the chicane keeps its route. README.md says that a half-drawn route "stays with the route where it began", and that if that has left the plan, "the line becomes a new route, and the page says so". That's what happens if Gate with three routes is opened instead.
- *Seen:* the chicane's five-point route is replaced by the two-point line and saved, with no message. So is the route of a file that has a "Route 1", as any plan does whose route hasn't been renamed. Undo brings it back.

### For the owner to decide

These look deliberate, or README.md names them, but each could hurt a user.

- **Should a search be allowed to leave the lane between two guides?** At the weighbridge, move Kiosk to south 2.52, as in the ticket's case 3, and press Find more room. The route turns green, 1.40 m from Kiosk, by going through (25, -5.12), so the truck misses the weighbridge. The page gives no warning.
- **Should a search be allowed to turn the truck at the start and the end?** A drawn route's headings are all Auto, and a search turns those. Draw (0, 0) to (50, 0), with a 4 by 2 m booth at (25, 2), and press Find a way through. The route turns green, but the truck now starts on a bearing of 136° and ends on 44°, where both were 90°. README.md said that the headings were proved to stay, and is now corrected.
- **Should Add a corner keep a rounded curb's shape?** At Tema, select West island's Corner 2, and press Add a corner. The new corner is on the straight side, but the arcs beside it shrink, and the route's least gap to the island goes from 1.67 m to 0.76 m. Corner radius still reads 8. Its tooltip does say that an arc takes at most half of each side.
- **Should a near miss just past the end be tight?** On Empty site, put a 4 by 2 m booth at (56, 2.26). The route is green, "2.60 m from" the booth, though the truck would pass 1 cm from it on driving on. Only a touch counts there.
- **Should the figures show a guide that's hit?** At the weighbridge, move North rail to south -1.2. The route fails, but at the collision the Clearance reading is "5 m or more", and Tightest clearance and By vehicle give 0.35 m.
- **Is 5 cm enough for every vehicle that the form takes?** A green route can still clip something between two checked steps. Take a rigid vehicle 3 m wide, with a 2 m wheelbase, overhangs of 4 m in front and 1 m behind, and a 60° steering limit. Its route is (-20, 0) and (0, 0) on 90°, (2.5, 2.5) on 180°, and (0, 5) and (-20, 5) on 270°. With a guide from (6.33, 4.26) to (9.2, 5.1), it's green, with a least gap of 0.06 m, but my model has its corner clip the guide by 2 mm. It took a front overhang longer than the wheelbase. The two built-in vehicles that I tried stayed under 4 cm.
- **Should a plan be replaced if there's no room to keep it?** Fill the browser's storage, and open Empty site over the weighbridge. The page says both "What you had is kept under Examples" and "Your changes couldn't be saved on this device". After a reload it has Empty site, and the weighbridge, which had been saved, is gone. I filled the storage by hand.
- **Should a number that can't be read get a message?** Type "2,0" for Kiosk's South, in an English browser, and press Tab. The field goes back to 2.6 with no message, and the route stays green. At south 2 it fails.
