# Enough to Reach Town

A touring troupe's supply list that knows which towns sell what, and says how much to buy before a long stretch without it.

- **To buy** has the shopping list for each stop, in whole packs and with a reserve left over. It shows its working, and names the show where anything will run out or dip into its reserve.
- **Ahead** draws every supply along the rest of the route.
- **Supplies** has what's aboard and its history. A manager gives each supply its reserve and its pack. Crew record counts and purchases for the supplies that they look after, in full packs and loose units if it comes in packs. A count that's open comes back if the page is reloaded. The history shows each person's present name, and two people may share one.
- **Route** is where a tour manager enters the stops, their shows and what they sell. The manager marks each show as played, which uses up its share of everything.

The app can't know what a count included, so a purchase is always added in full. Its screen warns if the supply's latest count is someone else's, and was saved in the 24 hours before that screen opened, by the phone's clock. There's no warning of an older count, or of your own. So goods that were in one of those are added twice, until the purchase is taken back or the supply is counted again. That errs toward running out, so record a purchase as it goes in the truck.

Three more habits keep the lists from buying too little:
- **Count again after recording a purchase whose shows were already marked.** Those shows took only what was on the list then, so the purchase can leave more on the list than is in the truck.
- **Mark a show only once it's played.** If crew count between its marking and the show, its share never comes off.
- **Undo a marked show that's put off.** Changing its date is taken as a correction, so it would stay played, and off the lists.

Undoing a show always means that it's still to be played, since the app can't tell a real undo from a slip. So if a supply is counted after a show, and that show is undone by a slip and marked again, one share too many comes off until the next count. That errs toward buying more.

If crew count after two shows whose dates disagree with the route's order, no answer to "When did you count?" allows for both. So one share too many comes off until the next count. That also errs toward buying more, and the route warns when a stop's dates come before an earlier stop's.

## Starting it
It's written in Stet. Running it this way, and its tests, need Node 22.15 or later.

    ADMIN_EMAIL=you@example.com ADMIN_PASSWORD=a-long-password stet run --watch

Open http://127.0.0.1:8081 and sign in with those, as the tour manager. The first screen offers a sample tour. Invite the crew under People, and `stet run` prints the mail with each one's link. Nobody can join uninvited, and managers can demote or disable each other.

    stet prove --thorough             # proves the claims
    stet test --thorough --scripts    # runs the tests, and tries the built server
    stet accept                       # records the saved types, after they change

## What's proved, and what's only tested
[NOTES.md](NOTES.md) has the rules.

The proofs are about what's recorded, which can be more than is in the truck if a purchase is recorded late or a show is marked early. They trust Stet's store, and its sign-in to say who is calling and in what role. None rules out a panic, as for a number that's too large to hold, and then nothing is saved. Unless they say so, they stop at the server's reply.

Proved of the lists, for any route and supply (src/forecast.stet and src/plan.stet):
- The amount to buy is the fewest whole packs that, with what's aboard, cover every show before the next stop that sells the supply and leave the reserve. It's never negative, and is nothing where the supply isn't sold or no show needs it before then.
- Played shows are left out, and so are those that the supply's latest count allows for.
- Once it has reached a town that sells the supply, a troupe that buys those amounts has at least the reserve left after every show, so long as each show uses its share. Later lists allow for what's left over.
- The show that's named as running out is the first, from that stop on, that there isn't enough for, whatever the reserve.
- A show is named as dipping just when there's enough to reach the next source, but a show on the way leaves less than the reserve. It's the first such show.
- These are right too: the next source, what's missing at each stop, how far under the reserve its shows leave it, and whether a line says buy, short, dips or enough.
- A stop's list and the chart have each supply once, with the answers for that stop.

Only tested: that the first screen picks the stop where the troupe is, a line's figure for short, under or spare, the packs' names, and the totals in the strip of stops.

Proved of a count that's taken after a show, before that's marked (src/route.stet, src/stock.stet and src/stops.stet). Such a count *allows for* the show, which then takes nothing more of that supply.
- It also allows for every unmarked show that's both earlier on the route and starts no later, and for no other. It never changes the route.
- The show has to be unmarked, at a stop ahead, and to have begun somewhere on Earth, since the server doesn't know the town's time zone. That the page offers just the shows that have begun by its own clock is only tested.
- A count stops allowing for a show that's undone, and still allows for the others.
- A count doesn't allow for a show that's later added, or put off while unmarked. Other edits of a show don't end its allowance.

For a show that's undone, the proofs cover working out the change, and not saving it. But every save is checked, so that no count is left allowing for a show that's been undone, added or put off.

Proved of the route (src/route.stet):
- Only the first stop has played shows. Each is one of that stop's shows, and is marked once. A stop's shows are in order of time. These are also checked as saved data is read.
- Adding, editing, moving or removing a stop never marks or unmarks a show, removes a played one or moves its stop. That the server then saves the route with just that change is only tested. Clearing the route does remove played shows.
- Once an edit of a stop is saved, the stop has just the shows that were sent, with the same ids, whatever has been counted (src/stops.stet). That a count makes no difference to what two managers' forms ask, or to whether they're saved, is only tested.
- The route never grows past 100 stops. That no two stops ahead share an id is checked each time that one is added.

Proved of every change, and checked again as each is saved (src/state.stet and src/stock.stet). These say nothing of data that an earlier release saved.
- Only a manager changes the route, a supply's details, which include its reserve and its pack, or someone else's name.
- Crew record counts and purchases only for their own supplies. Everyone records under their own account, though they can give it any name, even someone else's.
- What's aboard of a listed supply changes only as a new line of its history says. A purchase adds its amount, and a count replaces it.
- A line of history is never changed, and is only removed along with its supply.
- A count says which line of history was the latest when its screen opened, and is refused if there's been another since. That the page names the right line is only tested.
- A purchase is only taken back while it's the latest line, and that takes off what it added.
- Marking a show takes one share of every supply, or all that's left, or nothing if its count allows for the show. Nothing else takes a share.
- Undoing a show puts back what it took, less what the shows marked after it went short, for every supply that hasn't been counted since. That the result is always as if the show had never been marked, as after several undos in a row, is only tested.
- A stop only joins those behind once all its shows are marked.

Proved of particular calls (src/records.stet, src/progress.stet and src/supplies.stet):
- A purchase by a keeper or a manager is accepted if it's in the supply's unit, and only then. It adds the amount that was sent.
- Their count is accepted if it's in that unit, is up to date and doesn't come after a show. A count that's saved, after a show or not, is saved as it was sent.
- A manager can mark any unmarked show at the first stop, and undo any marked one.
- Editing a supply never changes what's aboard or any history. So a new reserve or pack doesn't spoil an open count, though a new unit does.

Proved of four helpers on the page. That the screens give them the right input, and use their answers, is only tested.
- Full packs and loose units add up to the right total, which is refused just when the rules say.
- After a reload, a count only reopens for a supply that the screen lists as theirs to record. It keeps its first unit and pack size, and is no more up to date than it was.
- A pack of several is never called what its unit is. Which name it gets is only tested.
- A supply's form shows every keeper that it would save.

The compiler checks that only the code for people and signing in looks up an account, which is where email addresses are (package.stet). That no reply gives one away is only tested, by playing a scene with two different addresses.

Everything else is only tested:
- That a marked show's date and time can be corrected, and that no amount changes.
- That the other calls work, and are refused when they should be. That includes that only a manager invites people, disables them or gives roles. src/long_tour.tests compares the server with a plain model over long runs of drawn steps, all by a manager.
- That visitors and people who have left can't see or change anything, and that a leaver looks after nothing.
- The limit on supplies, their names and units, and the refusal of a reserve or a pack size that's out of range.
- That a count comes back after a reload with what was typed and chosen, that a reload never saves one, and that one that was saved or canceled stays gone (src/reload.tests).
- What a purchase's screen warns of, and that it still saves the whole amount. src/warnings.tests draws histories, and works out the warning for each.
- That a count or a purchase stays open as the route changes (src/moving_on.tests).
- People acting at once, lost replies, crashes and restarts.
- The rest of the page.

## The code
Start at src/plan.stet for the arithmetic, src/state.stet for the data and its rules, and src/access.stet for who may do what. The other files in src/ mostly export what the screens in site/src/ call. src/troupe.tests has the tour that the tests share, and src/model.tests has the plain model.

The tables are private to src/state.stet and src/access.stet, and reading one takes a signed-in user. No row is a `Private`, since the whole troupe may see them all.

The page uses Stet's data table, sortable list, dialogs, toasts and MultiSelect. A stop's supplies are checkboxes and not a MultiSelect, because what a town doesn't sell matters as much as what it does. People and shopping lines are lists and not data tables, because each is a name with a sentence or a few buttons, and has no columns to sort.

## Putting it online
Stet's pages are experimental.

For a hosting service, run `stet release --verify --target x86_64-linux-gnu` and then `stet deploy docker`, which adds a Dockerfile and out/backup. Ship everything in out/, and give it these settings. `stet doc DEPLOY BACKUPS` has the rest.
- HOST=0.0.0.0 serves other machines, and PORT is 8080 by default. HOSTS lists the names that people call it by, separated by commas, such as notes.example.com or a router's nas.lan or nas.fritz.box. The server refuses any other, apart from an address or a local name such as localhost.
- STET_BEHIND_PROXY=https says that a proxy in front of it handles TLS. With no proxy, as on a local network, set it to `none`. Passwords and cookies then travel unencrypted.
- DATA is the folder that it saves in, which has to be on a disk that lasts. After the first start, set DATA_THERE=1, so that it won't start empty if that disk is missing. Back it up with `out/backup --from FOLDER --to NEW_FOLDER`, and never with cp.
- ADMIN_EMAIL and ADMIN_PASSWORD add a tour manager. Use an address that's yours, since its mail can reset the password. If no manager can sign in, a new address adds another.
- SMTP is the mail relay's HOST:PORT, and SMTP_LOGIN is user:password@HOST if it needs a login. MAIL_FROM is the sender's address, and SITE_URL is where a mail's links lead. Invitations and forgotten passwords need these.
