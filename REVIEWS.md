# Reviews

## January 9, 2027, at eda4c57

Three small bugs were found. No count on the map or in the crew was wrong for the trips in the log. The most harm can come from the first question for the owner, below.

### What was tried

All of it was on the built site in Chromium, at 1280 and 390 px. Backups were written by a script, in the page's own format.

- **Edges:** both ends of similar water and of the recent days, midnight with the page open, Honolulu time, the years 1 and 9999, a two-digit year, and 24 ways to type a level, in English and German.
- **Text:** accents, emoji, quotes and markup in names, notes and searches, and odd characters through a backup and a restore.
- **Twice, and back again:** a double click on Delete, Escape seven times, two corrections in a row, seven deletions and seven Undos, and reordering and renaming rapids.
- **Files:** cut short, empty, doubled, deeply nested, with a repeated key, and added to their own log. Forty possible repeats were answered at 390 px.
- **Storage:** full, refusing to open, a frozen tab, a tab brought back by Back, and two tabs saving at once.
- **Size:** 10,000 trips, 60 guides and 22 rapids, in bands of 1 ft and of 0.1 ft. A restore took about 3 seconds, and each screen under 2.

### Bugs, worst first

Gorge is the stretch of TICKET.md's cases, with the rapids Gate and Maw.

**1. A log with no made-up trip is still called the example.**

- *Input:* On a first visit, add the stretch "Mine" in Setup, and delete both of the example's stretches. Add a guide, log a trip of hers, and reload.
- *Right answer:* It's her own log. README.md says that a log is the example "for as long as it has a made-up trip", and only the made-up guides are left, who can't be deleted. The same log isn't called the example once it's downloaded and restored.
- *What it did:* The page says "This is an example. Its river and its guides are made up." Add from a backup is refused with "Nothing can be added to the example", and points to Start your own log, which would erase her trips.

**2. Correcting a trip erases its record at a missing rapid, without a word.**

- *Input:* Restore a backup in which a trip on Gorge also has `"gone": {"outcome": "flip", "note": "keep me"}` among its passages. README.md allows that, and says that two tabs can leave a trip so. In Trips, change only that trip's notes on the day, and save.
- *Right answer:* The flip and its note stay, or the form says that they'll go. Nobody asked to change them, and a backup taken before the correction has them.
- *What it did:* The form didn't mention them, and the next backup has only Gate and Maw.

**3. On a phone, a mistyped level leaves a message over Save trip.**

- *Input:* At 390 by 800 px, in English, open Log a trip on Gorge, and choose a guide and a role. Type `5,4` for the level, press Mark the rest clean, and correct the level to `5.4`.
- *Right answer:* The help shows beside the field, as README.md says, and the corrected form can be saved. The last ticket called a message over the Add button wrong.
- *What it did:* "This page has changed, and your text may not have been saved. You had typed: “5,4”" hides both Save trip and Cancel. It was still there after 30 seconds, and goes when Dismiss is pressed. At 1280 px the buttons are clear, but the message stays on beside "Saved Ana's trip." Typing `5,4` for today's reading and then pressing Log a trip covers the buttons too, with "Today's reading: This isn't valid."

### For the owner to decide

Each of these was seen. Each follows a rule that was asked for, or is a limit that README.md gives.

1. **Should adding join two guides, or two stretches, that the file keeps apart?** The office has Ana, with no trips. A phone that was restored from it renames her "Ana Ruiz", and adds a new "Ana", who logs two trips and rides with Bea. The preview says "Ana on Gorge, 2 trips", and names nobody as new. After Add, the first Ana has the trips and the ride, and is current and Bea's mentor. Likewise, if the phone renames Gorge and adds another "Gorge" with one class I rapid, two trips there make Ana current on the office's Gorge. The matching rule asks for both. But a trip must keep its guide and stretch, and a ride must go to nobody else. Such trips could be refused, or asked about.
2. **Should the form warn when a trainee logs a ride that's already in the log?** Ana logs a trip with Cy aboard, and Cy logs it too, as a trainee, which was once the only way. Nothing warns her. Cy has "2 trips as a trainee", and the map has two runs for one boat.
3. **Should a straight and a curly apostrophe make one name?** Phones often type the curly one. With "Devil's Elbow" in the office and "Devil’s Elbow" in a phone's own log, the preview lists a new rapid that looks rightly spelled. After Add, two flips show as 1/1 in each of two columns, and there's no cluster. Nothing can join the two.
4. **Should a match by name be remembered?** Once the office renames Ana, a phone's "Ana" who used to match is offered as a new guide. A run that both logged then counts as new, and isn't asked about as a possible repeat.
5. **Should a trip record its unit?** One tab saved a stretch's first trip, at 5 ft, in the same instant that another changed the unit to meters. Trips then showed 5 m. It took a script to press both at once.

## January 9, 2027, at 841334f

This second review looked where the first didn't. It found four small bugs, all in how the page is shown or worked. None loses data or gives a wrong count. The code hasn't changed since the first review, whose bugs weren't tried again.

### What was tried

All of it was on the built site in Chromium, with text typed a key at a time. Touch and high contrast were emulated.

- **Ways in:** touch at 320, 390 and 768 px, dragging the gauge, high contrast, a preview of 12 long questions by keyboard, Back with a form open, and losing the network.
- **Counts:** 40 random logs, with levels near both limits and bands from 0.1 to 100,000. The map and the current guides agreed with a model written for this review.
- **Text:** the stretch form's numbers, long names, invisible characters and half an emoji in a name, a backup with a byte order mark, and seven more locales, each in its own time zone.
- **Tables:** sorting by level and date, searching, filtering by names with punctuation, and a new band while Guides is open.
- **Storage:** a trip, a guide or a stretch cut short, the site's data cleared while it's open, no room for a reading, and Add at the same moment as another tab's save.
- **Size:** with 10,000 trips that all have notes, saving, Show all, a rapid's page and deleting the stretch each took about 2 seconds or less. With 3,000 trips in bands of 1 cfs, the slowest screen took 8.

### Bugs, worst first

**1. In high contrast, the trip form doesn't show which outcome is chosen.**

- *Input:* Turn on forced colors, as Windows' contrast themes do. In the example, press Log a trip, choose Flip at Doorbell, and press Mark the rest clean.
- *Right answer:* Flip and the seven Cleans are marked. A guide has to see what she's about to save, and what a trip says when she corrects it.
- *What it did:* All seven outcomes look the same at every rapid, in a correction too. The bars in Rapids and the outcomes in Trips are blank as well, though their counts still show.

**2. On a phone, trying another level hides the end of its notes.**

- *Input:* At 390 by 800 px, open the example, touch the gauge at 5.5 ft, and scroll to the very bottom.
- *Right answer:* "Show all 12" can be seen and pressed. Reading about that water is a reason to try a level, and the last ticket called a covered button wrong.
- *What it did:* "What if it read 5.5 ft?" covers all but the button's top 3 px, and the page scrolls no further. Both of that bar's buttons end the trial, and one changes today's reading. With only one note, the bar covers its level, guide and date.

**3. The stretch form refuses a number without saying why.**

- *Input:* Press Start your own log, and name the stretch and a rapid. Choose Meters, type `0.05` for the bands, and press Save stretch.
- *Right answer:* It says that a band is from 0.1 to 100,000. Five centimeters is a well-formed height, and neither the page nor README.md gives the limit.
- *What it did:* It says only "This isn't valid." So it does for `-0.5` in "Lower by up to", `30.5` in "Within (days)" and `0` in "Trips needed".

**4. Agreeing to leave the trip form doesn't leave it.**

- *Input:* Go from Setup to Today to Trips, press Log a trip, and type a note. Press the browser's Back, and answer OK to "Leave without saving?".
- *Right answer:* The form closes, as the question said that it would.
- *What it did:* The screen behind it changed to Today, and the form stayed open. The next Back asked again, with the same result.

### For the owner to decide

Each of these was seen. The first three go with the first review's questions 1, 3 and 5.

1. **Should adding say when it matches a guide who has left?** The office's Ana has left. A new hire, also Ana, logs two trips in her phone's own log. The preview says only "Ana on Gorge, 2 trips". After Add, the Ana who left has them, and Today lists no Ana at all.
2. **Should extra spaces make a new name?** The guide form takes "Ana Ruiz" again with two spaces, a no-break space, or an invisible character at the end. Adding the one with two spaces lists her as new, under "Check the spelling", but draws her with one space. Today then has two of "Ana Ruiz", each with "1 of 2 trips", and nobody is current.
3. **Should adding bring back a guide, stretch or rapid that's missing here?** One tab added a flip at a new rapid, Fang, as another saved Gorge's rules. It took a script to press both at once. The page said "Added 1 trip", but Fang was gone, and the trip showed "0 of 1 run", with no warning. Adding the file again said "Already here" and "Nothing to do". So it does when a guide's or a stretch's record can't be read, though an unreadable trip does come back.
4. **Should there be a way to add a trainee from the trip form?** Its only button for a new person is New guide, which also makes her the trip's guide. Correcting Bea's trip to add Eve that way, and saving, gave Eve the trip in Bea's place, in charge of the boat.
5. **Should the names in Guides stay in view on a phone?** At 390 px, sliding the example's table to today's band takes every name off the screen, so the counts can't be told apart. The map keeps its labels in view.
6. **Should the page open without a signal?** An open page still shows every screen, but a reload gives the browser's error page. A guide at the take-out may have no signal.
7. **Should each tab keep its own stretch?** Choosing Lower in one window turns the other from Gorge to Lower too, so a manager can't see two stretches side by side.
