# Enough to Reach Town

A touring troupe's supply list that knows which towns sell what, and says how much to buy before a long stretch without it.

- **To buy** has the shopping list for each stop, shows its working, and names the show where anything will run out.
- **Ahead** draws every supply along the rest of the route.
- **Supplies** has what's aboard and its history. Crew record counts and purchases for the supplies that they look after.
- **Route** is where a tour manager enters the stops, their shows and what they sell. The manager marks each show as played, which uses up its share of everything.

## Starting it
It's written in Stet. Running it this way, and its tests, need Node 22.15 or later.

    ADMIN_EMAIL=you@example.com ADMIN_PASSWORD=a-long-password stet run --watch

Open http://127.0.0.1:8081 and sign in with those, as the tour manager. The first screen offers a sample tour. Invite the crew under People, and `stet run` prints the mail with each one's link. Nobody can join uninvited, and managers can demote or disable each other.

    stet prove --thorough             # proves the claims
    stet test --thorough --scripts    # runs the tests, and tries the built server
    stet accept                       # records the saved types, after they change

## What's proved, and what's only tested
[NOTES.md](NOTES.md) has the rules.

Proved of the arithmetic in src/plan.stet, for one supply on any route:
- The amount to buy covers every show before the next stop that sells the supply, less what's aboard. It's never negative, and is nothing where the supply isn't sold.
- A troupe that buys those amounts never runs short once it has reached a town that sells the supply.
- The show where a supply runs out is the first that there isn't enough for.

Giving that arithmetic the right shows and towns, and putting its answers on the screen, are only tested, against a tour that was worked out by hand.

Proved for every mutation, and checked again as each is saved (src/state.stet):
- Only a manager changes the route, or a supply's details.
- Crew record counts and purchases only for their own supplies, and everyone records in their own name.
- What's aboard of a listed supply changes only as a new line of its history says. A purchase adds its amount, and a count replaces it.
- A line of history is never changed, and is only removed along with its supply.
- Every line raises its supply's version, and a count is only saved if it names the latest version. That the page sends the version from when the count's screen opened is only tested.

Everything else is only tested. That includes that these calls succeed when they should, marking and undoing shows, that visitors see nothing and crew see no email addresses, people acting at once, lost replies, crashes and restarts. Nothing about the page is proved.

## The code
Start at src/plan.stet for the arithmetic, src/state.stet for the data and its rules, and src/access.stet for who may do what. The other files in src/ mostly export what the screens in site/src/ call. src/troupe.tests has the tour that the tests share.

The tables are private to src/state.stet and src/access.stet, and reading one takes a signed-in user. No row is a `Private`, since the whole troupe may see them all.

The page uses Stet's data table, sortable list, dialogs, toasts and MultiSelect. A stop's supplies are checkboxes and not a MultiSelect, because what a town doesn't sell matters as much as what it does. People and shopping lines are lists and not data tables, because each is a name with a sentence or a few buttons, and has no columns to sort.

## Putting it online
Stet's pages are experimental.

For a hosting service, run `stet release --verify --target x86_64-linux-gnu` and then `stet deploy docker`, which adds a Dockerfile and out/backup. Ship everything in out/, and give it these settings. `stet doc DEPLOY BACKUPS` has the rest.
- HOST=0.0.0.0 serves other machines, and PORT is 8080 by default. HOSTS lists the names that people call it by, separated by commas, such as notes.example.com or a router's nas.lan or nas.fritz.box. The server refuses any other, apart from an address or a local name such as localhost.
- STET_BEHIND_PROXY=https says that a proxy in front of it handles TLS. With no proxy, as on a local network, set it to `none`. Passwords and cookies then travel unencrypted.
- DATA is the folder that it saves in, which has to be on a disk that lasts. After the first start, set DATA_THERE=1, so that it won't start empty if that disk is missing. Back it up with `out/backup --from FOLDER --to NEW_FOLDER`, and never with cp.
- ADMIN_EMAIL and ADMIN_PASSWORD add a tour manager. Use an address that's yours, since its mail can reset the password. If no manager can sign in, a new address adds another.
- SMTP is the mail relay's HOST:PORT, and SMTP_LOGIN is user:password@HOST if it needs a login. MAIL_FROM is the sender's address, and SITE_URL is where a mail's links lead. Invitations and forgotten passwords need these.
