# Enough to Reach Town

A touring troupe's supply list that knows which towns sell what, and says how much to buy before a long stretch without it.

- **To buy** has the shopping list for each stop, in whole packs and with a reserve left over. It shows its working, and names the show where anything will run out or dip into its reserve.
- **Ahead** draws every supply along the rest of the route.
- **Supplies** has what's aboard and its history. A manager gives each supply its reserve and its pack. Crew record counts and purchases for the supplies that they look after, in full packs and loose units if it comes in packs. A count that's open comes back if the page is reloaded. The history shows each person's present name, and two people may share one.
- **Route** is where a tour manager enters the stops, their shows and what they sell. The manager marks each show as played, which uses up its share of everything.

Undoing a show always means that it's still to be played, since the app can't tell a real undo from a slip. So if a supply is counted after a show, and that show is undone by a slip and marked again, one share too many comes off until the next count. That errs toward buying more.

If crew count after two shows whose dates disagree with the route's order, no answer to "When did you count?" allows for both. So one share too many comes off until the next count. That also errs toward buying more, and the route warns when a stop's dates come before an earlier stop's.

## Starting it
It's written in Stet. Running it this way, and its tests, need Node 22.15 or later.

    ADMIN_EMAIL=you@example.com ADMIN_PASSWORD=a-long-password stet run --watch

Open http://127.0.0.1:8081 and sign in with those, as the tour manager. The first screen offers a sample tour. Invite the crew under People, and `stet run` prints the mail with each one's link. Nobody can join uninvited, and managers can demote or disable each other.

    stet prove --thorough             # proves the claims
    stet test --thorough --scripts    # runs the tests, and tries the built server
    stet accept                       # records the saved types, after they change

## What's proved, and what's only tested
[NOTES.md](NOTES.md) has the rules.

Proved of the lists, for any route and supply (src/forecast.stet, which rests on src/plan.stet):
- The amount to buy is the fewest whole packs that, with what's aboard, cover every show before the next stop that sells the supply and leave the reserve. It's never negative, and is nothing where the supply isn't sold or no show needs it before then. Played shows are left out, and so are those that the supply's latest count still allows for.
- Once it has reached a town that sells the supply, a troupe that buys those amounts has at least the reserve left after every show, so long as each show uses its share. Later lists allow for what's left over.
- The show that's named as running out is the first that there isn't enough for, whatever the reserve.
- A show is named as dipping just when there's enough to reach the next source, but a show on the way leaves less than the reserve. It's the first such show.
- The next source, what's missing at each stop, how far under the reserve its shows leave it, and whether a line says to buy, that it's short, that it dips or that there's enough are right too.
- A stop's list and the chart have each supply once, with those answers for the right stop.

These stop at the server's reply. The page, which works out a line's figure for short, under or spare, is only tested. So are the packs' names, and the totals in the strip of stops.

Proved of the shows that a count allows for (src/route.stet, src/stock.stet and src/stops.stet):
- A count after a show allows for that one, and for every unmarked show that's both earlier on the route and starts no later, and for no other. It never changes the route.
- That show has to be unmarked, at a stop ahead, and to have begun somewhere on Earth, since the server doesn't know the town's time zone. That the page offers just the shows that have begun by its own clock is only tested.
- The line that an undo adds to a supply's history ends the allowance for that show, and for no other. So the show takes its share when it's next marked.
- When a stop is edited, a show that's new, or is put off while unmarked, gets an id that no count allows for. Every other show keeps its id. That the edit is then saved with those ids is only tested.

That no supply's count is left covering a show that's been undone, added or put off is checked as each change is saved.

Proved of the route (src/route.stet):
- Only the first stop has played shows. Each is one of that stop's shows, and is marked once. A stop's shows are in order of time. These are also checked as saved data is read.
- Adding, editing, moving or removing a stop never marks or unmarks a show, removes a played one or moves its stop. Clearing the route does remove them.
- The route never grows past 100 stops. That no two stops ahead share an id is checked each time that one is added.

Proved for every mutation, and checked again as each is saved (src/state.stet, with the arithmetic in src/stock.stet):
- Only a manager changes the route, a supply's details, which include its reserve and its pack, or someone else's name.
- Crew record counts and purchases only for their own supplies, and everyone records in their own name.
- What's aboard of a listed supply changes only as a new line of its history says. A purchase adds its amount, and a count replaces it.
- A line of history is never changed, and is only removed along with its supply.
- Every line raises its supply's version, and a count is only saved if it names the latest version. That the page sends the version from when the count's screen opened is only tested.
- A purchase is only taken back while it's the latest line, and that takes off what it added.
- Marking a show takes one share of every supply, or all that's left, or nothing if its count still allows for the show. Nothing else takes a share.
- Undoing a show puts back what it took, less what the shows marked after it went short, for every supply that hasn't been counted since. That the result is always as if the show had never been marked, as after several undos in a row, is only tested.
- A stop only joins those behind once all its shows are marked.

Those are about changes, and say nothing of rows that were saved earlier. It's also proved that these calls work:
- A purchase by a keeper or a manager is accepted if it's in the supply's unit, and only then. It adds the amount that was sent.
- So is their count, if it also names the latest version and no show. Any count that's saved has the version, the amount, the unit and the show that were sent.
- A manager can mark any unmarked show at the first stop, and undo any marked one.

It's proved too that editing a supply, as to change its reserve or its pack, changes nothing that's aboard, no history and no version. So it can't make a count stale.

No proof rules out a panic, as for a number that's too large to hold, and then nothing is saved. All of them trust Stet's store, and the id and role that its sign-in gives for a caller.

The compiler checks that no code about the tour looks up an account, which is where email addresses are (package.stet). That no reply gives one away is only tested, by playing a scene with two different addresses.

Everything else is only tested:
- That a marked show's date and time can be corrected, and that no amount changes.
- That the other calls work, and are refused when they should be. src/long_tour.tests compares the server with a plain model over long runs of drawn steps, all by a manager.
- That visitors and people who have left get nothing from any route, and that a leaver looks after nothing.
- The limit on supplies, their names and units, and the refusal of a reserve or a pack size that's out of range.
- That a count comes back after a reload with what was typed and chosen, that a reload never saves one, and that one that was saved or canceled stays gone (src/reload.tests).
- People acting at once, lost replies, crashes and restarts.
- Everything on the page, but for three proofs. A supply's form has a chip for each keeper that it holds. A kept count is reopened only for a listed supply that's theirs to record, and with the version, unit and pack size that it first had, though storing those and reading them back is only tested. And full packs and loose units add up to the right total, which is refused just when the rules say. That the form sends that total, at the size that it opened with, is only tested.

## The code
Start at src/plan.stet for the arithmetic, src/state.stet for the data and its rules, and src/access.stet for who may do what. The other files in src/ mostly export what the screens in site/src/ call. src/troupe.tests has the tour that the tests share, and src/model.tests has the plain model.

The tables are private to src/state.stet and src/access.stet, and reading one takes a signed-in user. No row is a `Private`, since the whole troupe may see them all.

The page uses Stet's data table, sortable list, dialogs, toasts and MultiSelect. A stop's supplies are checkboxes and not a MultiSelect, because what a town doesn't sell matters as much as what it does. People and shopping lines are lists and not data tables, because each is a name with a sentence or a few buttons, and has no columns to sort.

## Putting it online
Stet's pages are experimental.

For a hosting service, run `stet release --verify --target x86_64-linux-gnu` and then `stet deploy docker`, which adds a Dockerfile and out/backup. Ship everything in out/, and give it these settings. `stet doc DEPLOY BACKUPS` has the rest.
- HOST=0.0.0.0 serves other machines, and PORT is 8080 by default. HOSTS lists the names that people call it by, separated by commas, such as notes.example.com or a router's nas.lan or nas.fritz.box. The server refuses any other, apart from an address or a local name such as localhost.
- STET_BEHIND_PROXY=https says that a proxy in front of it handles TLS. With no proxy, as on a local network, set it to `none`. Passwords and cookies then travel unencrypted.
- DATA is the folder that it saves in, which has to be on a disk that lasts. After the first start, set DATA_THERE=1, so that it won't start empty if that disk is missing. Back it up with `out/backup --from FOLDER --to NEW_FOLDER`, and never with cp.
- ADMIN_EMAIL and ADMIN_PASSWORD add a tour manager. Use an address that's yours, since its mail can reset the password. If no manager can sign in, a new address adds another.
- SMTP is the mail relay's HOST:PORT, and SMTP_LOGIN is user:password@HOST if it needs a login. MAIL_FROM is the sender's address, and SITE_URL is where a mail's links lead. Invitations and forgotten passwords need these.
