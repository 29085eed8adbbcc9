# Notes

## Open questions
None.

## Rules that always hold
Who may see and do what:
- One server is for one troupe, and people get in by a manager's invitation. Nobody else sees anything.
- Everyone in the troupe sees the route, the supplies, the shopping lists and the history. Only managers see email addresses.
- Only a manager changes the route: its stops, their order, their shows, what they sell, and how far the troupe has got.
- Only a manager adds, edits or removes a supply, sets its reserve or its pack, or says who looks after it.
- Crew record counts and purchases only for the supplies that they look after. A manager can for any.

What to buy:
- The amount to buy is the fewest whole packs that, with what's aboard, cover every show before the next stop that sells the supply and leave the reserve. It's nothing if no show needs the supply before then, and is never negative.
- Nobody is told to buy something in a town that doesn't sell it.
- Once it has reached a town that sells a supply, a troupe that buys what the lists say has at least the reserve left after every show.
- The show where a supply runs out is the first one that there isn't enough for, whatever the reserve.

What's aboard:
- What's aboard is never negative, and never changes without a line in the supply's history that says who changed it. Changing a reserve or a pack changes neither.
- Nobody rewrites a supply's history, or records something in another's name.
- No purchase is lost or saved twice, and a warning never refuses one or changes its amount.
- No show's share is taken off twice by marking it twice.
- Only the first stop has played shows, and each of them is one of that stop's shows.

Counts:
- **A count is out of date,** and is refused, once a purchase or any other line has joined that supply's history since its screen first opened, through any reload or change of route. A screen that had fallen behind counts as opened when it was last up to date. A new reserve or pack doesn't matter, and nor do another supply's changes.
- **A count allows for a show** that it came after, and for every unmarked one that's both earlier on the route and starts no later, and for no other. Those leave that supply's lists at once, and take nothing more from it. Only the supply's latest count matters, so a new count corrects a wrong answer. It stops allowing for just a show that's undone, or put off while unmarked, which every supply's list then covers. Moving a show to any later date or time puts it off, and moving it earlier or renaming it doesn't.
- **A count never changes the route.** It doesn't mark a show or move the troupe. Nor does it change which shows an edit leaves, or what two managers who edit one stop are asked.
- **An open count comes back after a reload,** on the same screen of the same tab, but a reload never saves it or changes what's aboard. It never comes back once it's been shown as saved, canceled or closed, as it is by leaving its screen, or after a sign-out. Nor does it if the supply has been removed, or is no longer theirs to record. After a reload during a save, it comes back unless the server says that it was saved, and it can't be saved twice.

## Other rules
Lists:
- Every show uses the same amount of a supply, in whole units.
- A stop's own shows count toward what's bought there. After the last source, the amount covers the rest of the tour, and still leaves the reserve.
- A later stop's list assumes that the earlier lists are bought. A show that goes short isn't made up for later.
- A supply that has never been counted has nothing aboard, and its line says so.
- The strip of stops warns, under each town, of just the supplies that a show there goes without.

Reserves and packs:
- A reserve is from 0 to 1,000,000 units, and a pack holds from 1 to 100,000. A pack is called a pack, roll, box, tub, tube, bottle or can. They start at 0 and 1, and can always change.
- Where the size is over 1, a line gives both the packs and the units to buy, and the chart gives the packs. Otherwise both give just the units.
- A pack that holds more than 1 and has its unit's name is called a bundle, on every screen but the supply's form.
- Shows take from the reserve, and it counts as aboard in what's short or spare.
- The line of a supply that only dips into the reserve doesn't say that it runs out. Where it isn't sold, it goes under "Dips into the reserve", with how far under it ends that stretch.
- The chart marks each stop where, buying as listed, a show leaves less than the reserve and none goes without. It says how far under that stop's last show leaves it.

Entering a count or a purchase:
- Where a pack holds more than 1, either takes full packs and loose units, and saves their total. One box may be blank, but not both, and neither may be negative. The loose units may come to more than a pack.
- Either can be of up to 1,000,000 units in all, however large the reserve.
- An open screen keeps the pack size and the unit that it first opened with, even through a reload, and is refused if the unit has changed. "Count again" opens it afresh.
- It stays open with what was typed, and can be saved, when its stop is left or removed, the tour is finished or the route is cleared. Closing it then leaves a screen with a way back to the tour.
- A purchase that's opened from the shopping list suggests the list's packs, and any other starts blank. It can be recorded in any town, even one that isn't listed as selling the supply.
- A count asks about every unmarked show that has begun, at any stop ahead, in route order and with its town. It asks again if the show that its answer names is moved to another time, or the first town in its question changes.

What an open screen is told:
- A count that's out of date names the latest purchase since it opened that hasn't been taken back, or else the latest line. It looks no further back than 500 lines.
- A purchase's warning of a recent count says who counted, how many and when, and to cancel if these goods were in that count.
- That warning also names each purchase since the screen opened that hasn't been taken back, and the latest count if it's since then, whoever recorded them. They go oldest first, and with none of those there's no warning. A screen that had fallen behind is also told of those that it missed.

Reloading the page:
- A count that comes back says "Picked up where you left off.", and has its text as it was typed, and its answer to "When did you count?" if that's still on offer. It comes back even if its stop has gone. A purchase doesn't come back.
- Another tab starts with no count open. So does a duplicate of the count's tab, except over plain http, where it's taken for a reload. Closing the count in either then stops it coming back in both.
- If the browser won't keep a count, it can still be saved, and a reload loses it.

History:
- A purchase can be taken back by anyone who may record its supply. Once something else has been recorded, a count puts it right.
- A supply's screen shows its latest 500 lines. Its unit can't change once it has any, and removing it erases them.

The route:
- The troupe is at the first stop, and dates never move it on. A show whose date has passed still counts until it's marked as played or removed.
- A played show can't be removed, and keeps its stop first until the troupe drives on. Its date and time can be corrected, which changes no amount. The stops behind can't be edited, so to correct a show there, a manager has to turn back first.
- The troupe can turn back while no show is marked at the next stop, unless there are already 100 stops ahead.
- Clearing the route removes the stops ahead and behind, and keeps the supplies.

People and limits:
- Someone who is disabled no longer looks after anything, even if they're enabled again.
- There can be 60 supplies, no two with the same name, and a stop can have up to 40 shows. A show can use up to 100,000 units of a supply.
- The sample tour loads only while there are no supplies and no stops ahead.
