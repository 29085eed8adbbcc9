# Reviews

## 2027-01-09, at 0e9e474
I read the server and the page, and tried them in scenes and in Chromium at a phone's size.
- Reloads: many in a row, just after a cancel or a save, offline, after a session ends, over plain http, with no storage, and before "When did you count?" has loaded.
- Late and lost saves, a restart, and two managers editing one stop.
- Odd amounts, a German browser, and years from 0027 to 20277.
- 60 supplies and 100 stops of 40 shows. The chart and a count's screen each took about half a second.

I found two bugs, and no wrong amount for the route and the history that were saved. Nothing was tried on a real phone.

### Bugs
Both start from the tour in src/packs.tests: batteries at 8 a show, with a reserve of 8, in packs of 24, and 10 aboard. The stops are Alpha (2 shows), Boulia (2), Camooweal (1) and Dajarra (1).

**1. An open count is lost when the manager drives on.**
- Input: both of Alpha's shows are marked. The keeper opens Route, then Alpha, then Count, types 1 pack and 5 loose, and pockets the phone. The manager drives on to Boulia. The phone reloads the page.
- Right answer: the count is open with 1 and 5, and can be saved. The ticket wants that "on every screen that opens a count", and none of the reasons in it or in NOTES.md for a count not to come back applies. Packing up to leave is just when crew count.
- What it did: the page says only "That stop is no longer on the route." "Back to the tour" has no count open, and nothing says that one was lost. If the page is awake as the manager drives on, the count closes at once, and a notice quotes "1 5" until the next reload.
- A count on the first screen, To buy, is lost in the same way when the manager finishes the tour or clears the route.

**2. Two managers' edits of one show can make it two shows, or lose its removal.**
- Input: Alpha's Show 1 has begun at 19:00, and the keeper counts 32 after it. Two managers open Alpha's edit form. One renames Show 1 to "Gala". The other changes its time to 19:30, and saves. The first then saves.
- Right answer: one show, Gala at 19:30, and a list for 4 shows. That's what the same edits give if there's no such count.
- What it did: the form says "“Gala” was removed while you were editing", though nobody removed it. After "Keep mine" and Save, Alpha has Gala at 19:00, Show 1 at 19:30 and Show 2, and the list is for 5 shows.
- If the first manager removes Show 1 instead, their save is stopped once, with no word about that show, and the next save keeps it. With no such count, the form asks about it, and "Keep mine" removes it.

### For the owner to decide
These follow the rules as they're written, but could hurt. The first two err toward running out.
- **A purchase that's recorded late overstates what's aboard.** With 10 aboard, the keeper buys 24, and only records that after Alpha's two shows are marked. The shows took just the 10, so the app has 24 aboard and "8 spare". The truck has 18.
- **A show can be marked before it has begun,** with no warning. If crew count between that and the show, its share never comes off.
- **Crew can take anyone's name.** Once Ann renames herself "Tour manager", all her lines of history say that, old and new, and nothing tells them from the manager's.
- **Marking a show spoils an open count that says it came after that show.** Its only ways on are Cancel and "Count again", which blanks the boxes. A count that has come back after a night in a pocket is likely to meet this.
- **Two gaps that README.md names do make the lists buy more.** A show that's marked, counted at 32, undone and marked again leaves 24. And a count can't allow for two shows whose dates disagree with the route.
- **A list can suggest a purchase that's refused,** if it's over 1,000,000 units. It has to be entered in parts.
- **Marking a show writes more, the longer that supplies go uncounted.** With 60 supplies that were never counted, the data folder was 370 MB after 280 shows, and reached 20 GB at about 2,300. A restart after about 2,600 took 19 seconds.
