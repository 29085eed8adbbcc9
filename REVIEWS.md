# Reviews

## 2027-01-09, at 0e9e474
I read the server and the page, and tried them in scenes and in Chromium at a phone's size.
- Reloads: many in a row, just after a cancel or a save, offline, after a session ends, over plain http, with no storage, and before "When did you count?" has loaded.
- Late and lost saves, a restart, and two managers editing one stop.
- Odd amounts, a German browser, and years from 0027 to 20277.
- 60 supplies and 100 stops of 40 shows. The chart and a count's screen each took about half a second.

I found two bugs, and no wrong amount for the route and the history that were saved. Nothing was tried on a real phone.

### Bugs
Both start from the tour in src/packs.tests: batteries at 8 a show, with a reserve of 8, in packs of 24, and 10 aboard. The stops are Alpha (2 shows), Boulia (2), Camooweal (1) and Dajarra (1).

**1. An open count is lost when the manager drives on.**
- Input: both of Alpha's shows are marked. The keeper opens Route, then Alpha, then Count, types 1 pack and 5 loose, and pockets the phone. The manager drives on to Boulia. The phone reloads the page.
- Right answer: the count is open with 1 and 5, and can be saved. The ticket wants that "on every screen that opens a count", and none of the reasons in it or in NOTES.md for a count not to come back applies. Packing up to leave is just when crew count.
- What it did: the page says only "That stop is no longer on the route." "Back to the tour" has no count open, and nothing says that one was lost. If the page is awake as the manager drives on, the count closes at once, and a notice quotes "1 5" until the next reload.
- A count on the first screen, To buy, is lost in the same way when the manager finishes the tour or clears the route.

**2. Two managers' edits of one show can make it two shows, or lose its removal.**
- Input: Alpha's Show 1 has begun at 19:00, and the keeper counts 32 after it. Two managers open Alpha's edit form. One renames Show 1 to "Gala". The other changes its time to 19:30, and saves. The first then saves.
- Right answer: one show, Gala at 19:30, and a list for 4 shows. That's what the same edits give if there's no such count.
- What it did: the form says "“Gala” was removed while you were editing", though nobody removed it. After "Keep mine" and Save, Alpha has Gala at 19:00, Show 1 at 19:30 and Show 2, and the list is for 5 shows.
- If the first manager removes Show 1 instead, their save is stopped once, with no word about that show, and the next save keeps it. With no such count, the form asks about it, and "Keep mine" removes it.

### For the owner to decide
These follow the rules as they're written, but could hurt. The first two err toward running out.
- **A purchase that's recorded late overstates what's aboard.** With 10 aboard, the keeper buys 24, and only records that after Alpha's two shows are marked. The shows took just the 10, so the app has 24 aboard and "8 spare". The truck has 18.
- **A show can be marked before it has begun,** with no warning. If crew count between that and the show, its share never comes off.
- **Crew can take anyone's name.** Once Ann renames herself "Tour manager", all her lines of history say that, old and new, and nothing tells them from the manager's.
- **Marking a show spoils an open count that says it came after that show.** Its only ways on are Cancel and "Count again", which blanks the boxes. A count that has come back after a night in a pocket is likely to meet this.
- **Two gaps that README.md names do make the lists buy more.** A show that's marked, counted at 32, undone and marked again leaves 24. And a count can't allow for two shows whose dates disagree with the route.
- **A list can suggest a purchase that's refused,** if it's over 1,000,000 units. It has to be entered in parts.
- **Marking a show writes more, the longer that supplies go uncounted.** With 60 supplies that were never counted, the data folder was 370 MB after 280 shows, and reached 20 GB at about 2,300. A restart after about 2,600 took 19 seconds.

## 2027-01-09, second review, at b2e2784
I read the server and the page, and tried what the first review didn't list, on the built server and in Chromium.
- People: invitations that are repeated or disabled, two managers demoting each other at once, odd names, a new ADMIN_EMAIL, and someone else signing in over an open count.
- Purchases through outages of over 30 seconds, with a second Save, Cancel, Escape or a reload. None was saved twice, or lost without a notice.
- The forms for stops and supplies, dragging by touch, double clicks, sorting and paging, the chart as the route changes, four time zones, and a screen 360 pixels wide.
- Kills during 2,500 purchases, a second server on the same data, and data from an early build. With its file cut short, the server starts from what's left, and warns in its log.

**I found no new bug.** The code hasn't changed, so the two above are still open. I didn't try a real phone or mail relay. Nor did I try `stet deploy docker`, out/backup or the last step of `stet release --verify`, whose tools weren't installed.

### For the owner to decide
These could hurt, though an owner could have accepted each. They start from the same tour as above, and the first four err toward running out.
- **A purchase is added on top of a count that already included it.** Ann puts 24 in the truck, a manager counts 34, and Ann then records her purchase, with no warning. The app has 58 aboard and "26 spare". The truck has 34, and Alpha's list should still say 1 pack.
- **An open purchase's warning names only the latest purchase, if there's been one.** If a manager buys 3 and then counts Ann's goods in, she's told just of the 3. And if a manager records 48 and takes it back, she's still told that they "bought 48 pieces", so she may cancel her own.
- **A supply's unit and its pack can have the same name.** Wipes that are counted in packs, with a pack size of 6 and the default name, are listed as "2 packs (12 packs)". The chart says "Buy 2 packs" beside "0 packs aboard", where 12 are needed.
- **A stop's form doesn't say which shows are marked.** Show 1 is marked and then rained off, Ann counts 10, and the manager moves it to a later day. That's taken as a correction, with no warning, so it stays "Played" and the list is for 3 shows and not 4.
- **A stop's form loses its unsaved shows.** After two shows and a tick are added, a reload drops them with no notice. On a new stop, a look at Route and then Back blanks the form, and quotes only the text that was typed.
- **Disable doesn't ask first.** One stray tap takes someone off all their supplies. Enable doesn't put them back, and nothing says which they had.

Two more are unlikely to be met:
- Shows that were marked by a build as early as 5d5c56a don't undo as NOTES.md says. With 10 aboard and two marked there, undoing the first after an upgrade leaves 8, and not 2.
- With every limit reached and every name and note at full length in Chinese, clearing the route is refused with "the request is too large". In ASCII it works.
