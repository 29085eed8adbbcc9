# Enough to Reach Town

An outback theater troupe uses batteries, tape and makeup at every show, but only some towns sell each one. This web app tells the troupe how much to buy at each stop, so that it lasts until the next town that sells it. It also names the show where anything will run out.

A tour manager enters the route and marks each show as played, and the crew record what they count and buy. There are four main screens:
- **To buy** has the shopping list for each stop, in whole packs and with a reserve left over. Each line shows its working.
- **Ahead** draws every supply along the rest of the route.
- **Supplies** has what's aboard, who looks after it and its history. A manager gives each supply its reserve and its pack there.
- **Route** has the stops in order, with their shows and what they sell.

## Starting it
You need Stet, which is the language that it's written in, and Node 22.15 or later. Run this in the project's folder:

    ADMIN_EMAIL=you@example.com ADMIN_PASSWORD=a-long-password stet run --watch

Open http://127.0.0.1:8081 and sign in with that address and password. You're now the tour manager.

## A first purchase
1. Click **Load a sample tour**. The troupe is in Charleville, and its shopping list opens.
2. Under "Buy in Charleville", find AA batteries. The line says to buy "2 packs (48 pieces)", and explains why: "32 pieces for 2 shows before Quilpie, plus a reserve of 16, with 20 aboard." That leaves 28 to find, and they come in packs of 24.
3. Click **Bought** on that line. The 2 packs are already filled in, so click **Save the purchase**.
4. The batteries move down to "Enough to reach town". Their line now says "36 spare", and "32 pieces for 2 shows before Quilpie, with 68 aboard. The reserve is 16."
5. Click **Mark played** beside Opening night. That takes one show's share of every supply, so 52 batteries are left aboard.

On a real tour, use **Count** whenever you've looked in the truck, and **Drive on** once a town's shows are marked. Invite the crew under **People**, and then edit each supply to say who looks after it. While you run the app this way, it prints each invitation's link instead of mailing it. Nobody can join uninvited, and managers can demote or disable each other.

## Advice and limits
The app only knows what's recorded. These four habits keep its lists from buying too little:
- **Record a purchase as it goes in the truck.** The app can't know what a count included, so it always adds a purchase in full. Goods that were already counted are then added twice, until the purchase is taken back or the supply is counted again.
- **Count again after recording a purchase whose shows were already marked.** Those shows took only what was on the list then, so the purchase can leave more on the list than is in the truck.
- **Mark a show only once it's played.** If crew count between its marking and the show, its share never comes off.
- **Undo a marked show that's put off.** Changing its date is taken as a correction, so it would stay played, and off the lists.

Crew often count after a show that the manager hasn't marked yet, so a count asks "When did you count?" A count that came after a show *allows for* it, which means that the show takes nothing more of that supply.

Two limits can make the lists buy too little:
- A purchase's screen warns of an earlier count only if it's the supply's latest, is someone else's, and was saved in the 24 hours before that screen opened, by the phone's clock. There's no warning of an older count, or of your own.
- If a count "after" a show is already on its way to the server when that show is put off by a few hours, it still allows for the show. Count again to put that right.

Two others make them buy more, since one share too many comes off until the next count:
- Undoing a show always means that it's still to be played, since the app can't tell a real undo from a slip. So a show comes off twice if a supply is counted after it, and it's then undone by a slip and marked again.
- Amounts follow the order of the stops, not their dates. If crew count after two shows whose dates disagree with that order, no answer allows for both. The route warns when a stop's dates come before an earlier stop's.

The history shows each person's present name. People choose their own names, so two may share one.

## What's proved, and what's only tested
A rule that's *proved* has been shown by Stet's prover to hold for every input. One that's *only tested* has held for the cases that the tests try. [NOTES.md](NOTES.md) has the rules themselves.

    stet prove --thorough             # runs the proofs
    stet test --thorough --scripts    # runs the tests, and tries the built server

The proofs are about what's recorded, which can be more than is in the truck. Those about changes say nothing of data that an earlier release saved. They trust Stet to store the data, and to say who is calling and in what role. They stop at the server's reply, unless they're listed under "The page". None rules out an internal error, as for a number that's too large to hold, and then nothing is saved.

### The shopping lists
These are proved for any route and any supply:
- The amount to buy is the fewest whole packs that, with what's aboard, cover every show before the next stop that sells the supply and leave the reserve. It's never negative, and is nothing where the supply isn't sold or no show needs it before then.
- A list leaves out the shows that are marked as played, and those that the supply's latest count allows for.
- Once it has reached a town that sells the supply, a troupe that buys those amounts has at least the reserve left after every show, so long as each show uses its share. What's left over is carried to the next list.
- The show that's named as running out is the first, from that stop on, that there isn't enough for.
- A show is named as dipping into the reserve just when there's enough to reach the next source, but a show on the way leaves less than the reserve. It's the first such show.
- Each line names the right next source, and rightly says whether the supply is to be bought, runs short, dips or is enough. The chart has the right amount missing at each stop, or under the reserve there.
- A stop's list and the chart have each supply once, with the answers for that stop.

It's only tested that the first screen picks the stop where the troupe is. So are a line's figure for short, under or spare, and the totals in the strip of stops.

### Who may do what
These are proved of every change, and checked again as each is saved:
- Only a manager changes the route, a supply's details or someone else's name.
- Crew record counts and purchases only for their own supplies. Everyone records under their own account, though they can give it any name.

It's only tested that visitors and people who have left can't see or change anything, that a leaver looks after nothing, and that only a manager invites people, disables them or gives roles. The compiler checks that only the code for people and signing in looks up an account, which is where email addresses are. That no reply gives one away is only tested.

### What's aboard
These are proved of every change too, and checked as each is saved:
- What's aboard of a listed supply changes only as a new line of its history says. A purchase adds its amount, and a count replaces it.
- A line of history is never changed, and is only removed along with its supply.
- A count says which line of history was the latest when its screen opened, and is refused if there's been another since. That the page names the right line is only tested.
- A purchase is only taken back while it's the latest line, and that takes off what it added.
- Marking a show takes one share of every supply, or all that's left, or nothing if its count allows for the show. Nothing else takes a share.
- Undoing a show puts back what it took, less what the shows marked after it went short, for every supply that hasn't been counted since. That the result is always as if the show had never been marked, as after several undos in a row, is only tested.

A server that refused everything would keep those rules, so these are proved as well:
- A purchase by a manager, or by someone who looks after the supply, is accepted just when it's in the supply's unit. It adds the amount that was sent.
- Their count is accepted if it's in that unit, is up to date and doesn't come after a show. Any count that's saved is saved as it was sent.
- A manager can mark any unmarked show at the stop where the troupe is, and undo any marked one.

It's also proved that editing a supply never changes what's aboard or any history. So a new reserve or pack doesn't spoil an open count, though a new unit does.

### A count that comes after a show
These are proved:
- It also allows for every unmarked show that's both earlier on the route and starts no later, and for no other. It never changes the route.
- The show has to be unmarked, at a stop ahead, and to have begun somewhere on Earth, since the server doesn't know the town's time zone. That the page offers just the shows that have begun by its own clock is only tested.
- When a stop is edited, a count doesn't allow for a show that's added, or put off while unmarked. No other edit of a show ends its allowance.
- A count stops allowing for a show that's undone, and still allows for the others. This proof is about working out the change, and not about saving it.

Every save is also checked, so that no count is left allowing for a show that it undoes, adds or puts off. That no change ever fails this check is only tested.

### The route
These are proved:
- Only the first stop has played shows. Each is one of that stop's shows, and is marked once. A stop's shows are in order of time. These are also checked as saved data is read.
- The troupe only leaves a stop once all its shows are marked.
- Adding, editing, moving or removing a stop never marks or unmarks a show, removes a played one or moves its stop. That the server then saves the route with just that change is only tested. Clearing the route does remove played shows.
- Once an edit of a stop is saved, the stop has just the shows that were sent, whatever has been counted. That a count makes no difference to what two managers' forms ask, or to whether they're saved, is only tested.
- The route never grows past 100 stops. That no two stops ahead share an id is checked each time that one is added.

### The page
Four small parts of the page are proved. That the screens give them the right input, and use their answers, is only tested.
- Full packs and loose units add up to the right total, which is refused just when the rules say.
- After a reload, a count only reopens for a supply that the screen lists as theirs to record. It keeps its first unit and pack size, and is no more up to date than it was.
- A pack of several is never called what its unit is. Which name it gets is only tested.
- A supply's form shows everyone whom it would save as looking after it.

### Everything else is only tested
- Long runs of random steps, all by a manager, compare the server with a plain model of the tour. Other tests check that each call works, and is refused when it should be.
- Tests cover the limit on supplies, their names and units, the range of a reserve or a pack size, and correcting a marked show's date.
- Tests in a simulated browser cover the rest of the page. That includes what an open count or purchase is warned of, that it stays open as the route changes, and when a count comes back after a reload.
- Simulations cover people acting at once, lost replies, crashes and restarts.

## The code
The server is in src/, the page is in site/src/, and share/ has what both use. [AGENTS.md](AGENTS.md) says what to watch for as you change them.

| To find | Read |
|-|-|
| How much to buy | src/plan.stet for the arithmetic, and src/forecast.stet, which applies it to the route |
| What's saved | src/state.stet, and then src/supply.stet, src/stock.stet and src/route.stet |
| The rules that every change has to pass | src/rules.stet |
| Who may do what | src/access.stet |
| Counts, purchases and the history | src/records.stet, and src/news.stet for what their open screens are told |
| Editing the route, and marking shows | src/stops.stet and src/progress.stet |
| A screen | site/src/app.stet, which imports each one or the screen that leads to it |
| The dialog for a count or a purchase | site/src/recording.stet, which leads to its two forms and to reopening a count after a reload |
| A feature's tests | The .tests file in src/ that's named for it, such as putting_off.tests or reload.tests |
| What the tests share | src/helpers/, and src/model.tests for the plain model |

The tables are private to src/state.stet and its two parts, src/access.stet and src/rules.stet, and reading one takes a signed-in user. No row is a `Private`, since the whole troupe may see them all. After you change a type that's saved, run `stet accept` to record it.

The page uses Stet's data table, sortable list, dialogs, toasts and MultiSelect. A stop's supplies are checkboxes and not a MultiSelect, because what a town doesn't sell matters as much as what it does. People and shopping lines are lists and not data tables, because each is a name with a sentence or a few buttons, and has no columns to sort.

## Putting it online
Stet's pages are experimental.

For a hosting service, run `stet release --verify --target x86_64-linux-gnu` and then `stet deploy docker`, which adds a Dockerfile and out/backup. Ship everything in out/, and give it these settings. `stet doc DEPLOY BACKUPS` has the rest.
- HOST=0.0.0.0 serves other machines, and PORT is 8080 by default. HOSTS lists the names that people call it by, separated by commas, such as notes.example.com or a router's nas.lan or nas.fritz.box. The server refuses any other, apart from an address or a local name such as localhost.
- STET_BEHIND_PROXY=https says that a proxy in front of it handles TLS. With no proxy, as on a local network, set it to `none`. Passwords and cookies then travel unencrypted.
- DATA is the folder that it saves in, which has to be on a disk that lasts. After the first start, set DATA_THERE=1, so that it won't start empty if that disk is missing. Back it up with `out/backup --from FOLDER --to NEW_FOLDER`, and never with cp.
- ADMIN_EMAIL and ADMIN_PASSWORD add a tour manager. Use an address that's yours, since its mail can reset the password. If no manager can sign in, a new address adds another.
- SMTP is the mail relay's HOST:PORT, and SMTP_LOGIN is user:password@HOST if it needs a login. MAIL_FROM is the sender's address, and SITE_URL is where a mail's links lead. Invitations and forgotten passwords need these.
