# Notes

## Open questions
- **Which purchase makes a count stale?** We take it to be one of the supply that's being counted. Buying tape doesn't spoil a count of batteries.
- **Who says that a show has been played, or that the troupe has moved on?** We treat both as changes to the route, so only a manager does. Dates never do it by themselves.
- **Do all shows use the same amount?** We assume so, in whole units. Something that's used slowly is best kept in a small unit, such as meters of tape.

## Rules that always hold
Who may see and do what:
- One server is for one troupe, and people get in by a manager's invitation. Nobody else sees anything.
- Everyone in the troupe sees the route, the supplies, the shopping lists and the history. Only managers see email addresses.
- Only a manager changes the route: its stops, their order, their shows, what they sell, and how far the troupe has got.
- Only a manager adds, edits or removes a supply, or says who looks after it.
- Crew record counts and purchases only for the supplies that they look after. A manager can for any.

What to buy:
- The amount to buy covers every show before the next stop that sells the supply, less what's aboard. It's never negative.
- Nobody is told to buy something in a town that doesn't sell it.
- A troupe that buys what the lists say never runs short once it has reached a town that sells the supply.
- The show where a supply runs out is the first one that there isn't enough for.

What's aboard:
- A count is refused if a purchase was saved after its screen opened.
- What's aboard is never negative, and never changes without a line in the supply's history that says who changed it.
- Nobody rewrites a supply's history, or records something in another's name.
- No purchase is lost or saved twice.
