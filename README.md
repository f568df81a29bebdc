# Which Valves to Close

A water main has burst. This page walks outward from the break to the valves that isolate it, and
shows everyone who would lose supply. It runs in the browser with no server. It's written in Stet,
whose pages are experimental, and has only been tried in Chromium.

    stet run --watch    # serves it at http://127.0.0.1:8080 (needs Node 22.15 or later)
    stet prove          # proves the rules
    stet test           # runs the tests, some of them in Chromium
    stet release        # writes the site to site/dist

## Using it

- **Isolate.** Click a pipe, or type its street, to report a burst. You get the closing list and the
  dry neighborhoods. *Walk out from the burst* goes to each valve and adjoining section in turn.
  Click a valve to mark it stuck, and the boundary widens. The plan can be copied as a work order.
- **Weak spots** colors and ranks each section by the people that a burst there would cut off.
- **Edit network** adds, moves, renames and removes pipes, valves, tanks and neighborhoods.
- **The menu at the top right** invents a town, starts a blank map, or takes a network as text or a
  file. [alderwick.txt](site/src/rules/alderwick.txt) is an example, and positions can be left out.

The browser keeps one network, with its burst and stuck valves, and its tabs share that. Every
change can be undone (Ctrl+Z) until the page is reloaded or another tab makes one, so download a
network that you want to keep before you open another.

## What it takes for granted

The brief leaves these open, and this is what was decided.

- Only connections count. There's no pressure, height or demand, and water can run either way along
  any pipe. The moving dots just point away from the nearest source.
- Reservoirs and tanks are both sources, and never run out. A burst with no working valve between
  it and a source can't be isolated.
- Every valve starts open, and a stuck one is stuck open. A closed valve blocks every pipe at it.
- A valve beside the burst is left off the list if no water would come through it. The page names
  those valves separately, as a crew may still want to close one to keep a branch from draining.
- If isolation is impossible, nothing is closed, and the burst pipe still counts as an open route.
- A neighborhood that has no route to a source even without a burst is listed as dry, and says so.
- There's one burst at a time, and a network has at most 500 places and 1,000 pipes. At that size the
  map is crowded, and some steps take a second or two.

## The rules, and what's proved

These are proved of `plan_for` in [plan.stet](site/src/rules/plan.stet), for every network, every
burst and routes of any length. The first three are the brief's.

1. The closing list cuts every route from a source to the burst. Otherwise the plan says that
   isolation is impossible, and it only says so when no choice of working valves would do it.
2. The list has only working valves, so it never relies on a stuck one.
3. A neighborhood is listed as dry exactly when no open route supplies it, with those valves closed.
4. No crew is sent to a valve for nothing: leave any one open, and water gets to the burst.
5. Nobody goes dry who could have been spared by isolating the burst with other valves.
6. Nothing is on either list twice, and the search always ends.

It's also proved that marking a valve stuck or freed changes no other place, pipe or burst, and that
sorting the dry list for display neither drops nor adds a neighborhood.

**All the rest is only tested.** That's the walk and its words, the counts of people, the reason
given for each dry neighborhood, the route shown when isolation is impossible, the "if it sticks"
figures, the work order, the weak spots, editing, reading and writing text, layout, invented towns,
saving and undo. So is the wiring: that a click reaches the right pipe or valve, and that the map
and the lists show the plan. Page tests read those back and compare them with answers worked out by
hand. The plan is also checked against trying every set of valves, on generated networks.

## The code

| In site/src | |
|-|-|
| rules/ | Plain functions with no page in them. Read network, routes, supply, zone and plan, in that order |
| desk.stet, editor.stet | The state: the scenario and its history, and the drawing tools |
| map/ | The picture. scene.stet decides how each thing looks, and controls.stet what a click does |
| panels/ | The side panel, the menu and the text dialog |

The page uses Stet's look, zoomable, data_table, code_view, undo, the file button from uploads, icons,
and the widgets for dialogs, toasts, tabs, menus, tooltips, shortcuts and the combobox. It leaves out
extra/panes, since the side panel needs only one width, and has to go under the map on a phone.
