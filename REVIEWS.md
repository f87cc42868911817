# Reviews

## January 9, 2027, at eda4c57

Three small bugs were found. No count on the map or in the crew was wrong for the trips in the log. The most harm can come from the first question for the owner, below.

### What was tried

All of it was on the built site in Chromium, at 1280 and 390 px. Backups were written by a script, in the page's own format.

- **Edges:** both ends of similar water and of the recent days, midnight with the page open, Honolulu time, the years 1 and 9999, a two-digit year, and 24 ways to type a level, in English and German.
- **Text:** accents, emoji, quotes and markup in names, notes and searches, and odd characters through a backup and a restore.
- **Twice, and back again:** a double click on Delete, Escape seven times, two corrections in a row, seven deletions and seven Undos, and reordering and renaming rapids.
- **Files:** cut short, empty, doubled, deeply nested, with a repeated key, and added to their own log. Forty possible repeats were answered at 390 px.
- **Storage:** full, refusing to open, a frozen tab, a tab brought back by Back, and two tabs saving at once.
- **Size:** 10,000 trips, 60 guides and 22 rapids, in bands of 1 ft and of 0.1 ft. A restore took about 3 seconds, and each screen under 2.

### Bugs, worst first

Gorge is the stretch of TICKET.md's cases, with the rapids Gate and Maw.

**1. A log with no made-up trip is still called the example.**

- *Input:* On a first visit, add the stretch "Mine" in Setup, and delete both of the example's stretches. Add a guide, log a trip of hers, and reload.
- *Right answer:* It's her own log. README.md says that a log is the example "for as long as it has a made-up trip", and only the made-up guides are left, who can't be deleted. The same log isn't called the example once it's downloaded and restored.
- *What it did:* The page says "This is an example. Its river and its guides are made up." Add from a backup is refused with "Nothing can be added to the example", and points to Start your own log, which would erase her trips.

**2. Correcting a trip erases its record at a missing rapid, without a word.**

- *Input:* Restore a backup in which a trip on Gorge also has `"gone": {"outcome": "flip", "note": "keep me"}` among its passages. README.md allows that, and says that two tabs can leave a trip so. In Trips, change only that trip's notes on the day, and save.
- *Right answer:* The flip and its note stay, or the form says that they'll go. Nobody asked to change them, and a backup taken before the correction has them.
- *What it did:* The form didn't mention them, and the next backup has only Gate and Maw.

**3. On a phone, a mistyped level leaves a message over Save trip.**

- *Input:* At 390 by 800 px, in English, open Log a trip on Gorge, and choose a guide and a role. Type `5,4` for the level, press Mark the rest clean, and correct the level to `5.4`.
- *Right answer:* The help shows beside the field, as README.md says, and the corrected form can be saved. The last ticket called a message over the Add button wrong.
- *What it did:* "This page has changed, and your text may not have been saved. You had typed: “5,4”" hides both Save trip and Cancel. It was still there after 30 seconds, and goes when Dismiss is pressed. At 1280 px the buttons are clear, but the message stays on beside "Saved Ana's trip." Typing `5,4` for today's reading and then pressing Log a trip covers the buttons too, with "Today's reading: This isn't valid."

### For the owner to decide

Each of these was seen. Each follows a rule that was asked for, or is a limit that README.md gives.

1. **Should adding join two guides, or two stretches, that the file keeps apart?** The office has Ana, with no trips. A phone that was restored from it renames her "Ana Ruiz", and adds a new "Ana", who logs two trips and rides with Bea. The preview says "Ana on Gorge, 2 trips", and names nobody as new. After Add, the first Ana has the trips and the ride, and is current and Bea's mentor. Likewise, if the phone renames Gorge and adds another "Gorge" with one class I rapid, two trips there make Ana current on the office's Gorge. The matching rule asks for both. But a trip must keep its guide and stretch, and a ride must go to nobody else. Such trips could be refused, or asked about.
2. **Should the form warn when a trainee logs a ride that's already in the log?** Ana logs a trip with Cy aboard, and Cy logs it too, as a trainee, which was once the only way. Nothing warns her. Cy has "2 trips as a trainee", and the map has two runs for one boat.
3. **Should a straight and a curly apostrophe make one name?** Phones often type the curly one. With "Devil's Elbow" in the office and "Devil’s Elbow" in a phone's own log, the preview lists a new rapid that looks rightly spelled. After Add, two flips show as 1/1 in each of two columns, and there's no cluster. Nothing can join the two.
4. **Should a match by name be remembered?** Once the office renames Ana, a phone's "Ana" who used to match is offered as a new guide. A run that both logged then counts as new, and isn't asked about as a possible repeat.
5. **Should a trip record its unit?** One tab saved a stretch's first trip, at 5 ft, in the same instant that another changed the unit to meters. Trips then showed 5 m. It took a script to press both at once.
