# Reviews

Five of these findings have since been fixed: the first review's bug 1 and decision 4, and the second's bugs 1 and 3 and decision 2. The owner has settled that finished jobs aren't handed over, which is half of the first review's decision 5. The rest stand.

## 2027-01-08, at 46143be
Three bugs, all in the page. None loses data or lets anyone do what they shouldn't.

The cases use the ticket's Daybreak: crew call 06:00, on air 07:00, and Headlines (Desk, 5 min), Pancakes (Kitchen, 5), Chat (Sofa, 10), Curry (Kitchen, 5) and Weather (Desk, 5). Sam has "Clear the hob" (6) and then "Big pans" (3) for Curry, Jo has "Weather map" (8) for Weather, and Priya has "Mugs" (4) for Chat.

### Bugs, worst first
**1. A setup that doesn't fit gets no "may not be ready", and the panel can make it sound finished.**
- Input: Chat is 8 minutes, so Curry needs 9 and has 8. Presses come at 07:00, 07:05 and 07:10. "Big pans" is ticked, and "Clear the hob" isn't. Look at 07:16, and at 07:18, when Chat is due to end.
- Right: the panel and the top of Setups warn that Curry may not be ready, with 6 min unticked. NOTES.md says that once the segment on air is due to end, "the panel goes on warning" if the next one's jobs aren't ticked, and that the notice is at the top of Setups too.
- Seen: at both times, all that the panel says of Curry is "Curry is 1 min short. The jobs that run over are already done." The top of Setups says nothing of it, and nor does it with neither job ticked, though Curry's own card says "1 min short". At 07:18 Sam's job reads "On next, any moment". The warning first appears at 07:19, when the overrun has made the setup fit. With Chat at 9 minutes, which is the easier case, it's there at 07:16.

**2. A handover isn't stopped by a change that comes during the floor manager's own slow save.**
- Input: the show is on air, and Fran is on the Crew tab. She presses "Next: Pancakes", and her line stalls for 3 seconds. Meanwhile she opens "Hand over" for Sam and chooses Priya, and the dialog says "2 jobs and 9 min". Another floor manager gives Sam "Oven gloves" (1) for Curry. The line recovers, and 2 seconds later she confirms.
- Right: nothing moves, and the dialog stays open. NOTES.md says that a change "stops one confirmation even if the dialog has caught up by itself". Without the stall, it does.
- Seen: the figures changed to "3 jobs and 10 min", and her first confirmation gave Priya all three. So the jobs that moved were those on the screen by then, but nothing told her that they had changed.

**3. A show whose jobs are all on standby says that it has none.**
- Input: the producer drops Chat, Curry and Weather, and opens Crew and then Setups.
- Right: words that are true, since every job is still saved and still has its stagehand.
- Seen: "Nobody has any jobs in this show yet." and "The floor manager hasn't added any jobs yet."

### For the owner to decide
Each of these follows NOTES.md or README.md, or isn't covered by them, and could hurt someone.
1. **A handover on air can overload the taker with no warning,** because an unticked job can be planned for minutes that have gone. Presses come at 07:00, 07:05 and 07:13, "Mugs" is ticked, and at 07:13 Sam's jobs go to Jo. She has 17 min of work left, all due by 07:28. The dialog names no clash, "Weather map" reads 07:05–07:13, and the panel says "Nothing needs attention".
2. **"Clear" outlasts a line that dies silently.** With Sam's traffic held and Curry then called, his kitchen job said "Clear for 5 more min" for 36 seconds. A page that was woken on a dead line said "Clear" for 8 seconds, and one whose server was killed for 3.
3. **One press from a fast clock freezes every countdown.** With the second press recorded at 08:05 and the third made at 07:10, Sam read "Clear for 10 more min" at 07:10, and still at 07:22, when Curry was overdue. Nothing questions such a press.
4. **Work to check has no cue.** "Mugs" is ticked, and Pancakes is moved to the sofa and called. Priya is asked to check it, and her row doesn't say "keep out". Only the sign names the sofa.
5. **A leaver's "check it" job can't be cleared or handed over** (the open question in NOTES.md). After a new day, Sam's ticked "Clear the hob" stays flagged. Adding a job to redo it makes Curry "5 min short", with "no time" for the new job.
6. **Two stagehands with one name look the same.** "Who takes them" offered "Jo" and "Jo". Areas can look alike too: "Kitchen" with a Cyrillic "і" was accepted as a second area.
7. **A new crew call can squeeze a setup that its dialog didn't warn of.** A 20-minute job for Headlines, added while a crew call of 06:55 was on its way, left it 15 min short. The panel does then say so.
8. **A show that nobody ends blocks the next day's.** That one's "Go on air" is refused, and its cues say "Shows overlap", until someone ends the first.

### Also tried, and nothing found
- In Chromium against the built server, 80 generated shows, called, uncalled, ended and past midnight, with slow clocks and ticks. Job times, each handover's figures, warning and saved result, and 409 cues agreed with a separate minute-by-minute model.
- Handovers by a visitor, a producer and a stagehand, and to people who can't take them. Sixty races between two floor managers each had one winner. A handover confirmed while the server was down went through after the restart, and the producer's trial survived.
- A handover's dialog across an outage, a hidden tab, a restart and a 15-minute wait. Job and segment dialogs overtaken by a handover, a reshuffle or another producer. Copying a show during a trial. Publishing as the clock moves and a tick arrives.
- Inviting an address that has an account, disabling someone whose page is open, and adding a job after a restart with the clock set back.
- 200 segments and 500 jobs: each tab opened, and a publish, a tick and a handover each finished, in under a second. The dialog fits a phone. Dates up to 9999, impossible dates, and markup in a title.
- A journal cut short is refused after a clean stop. After a kill, the store opens without the lost writes and says nothing.

## 2027-01-08, second review, at f03710f
Four more bugs, all in the page, and each seen in Chromium against the built server. The code is the same as at the review above, so its findings stand. The cases use the same Daybreak.

### Bugs, worst first
**1. A changed job can be ticked without being stopped, and then reads "Done" for work that was never done.**
- Input: Sam also has "Griddle" (5) for Pancakes, and his list is open. The floor manager changes "Big pans" to "Big wok". Eleven minutes later, Sam ticks "Griddle", and then the changed job.
- Right: the second tick is stopped once. NOTES.md says that if a job, its day or its area changes on a stagehand's screen, "their next press on it is stopped once", with no time limit.
- Seen: it was saved at once, and "Big wok" read "Done". In a scene, the same happened after Curry was moved from the kitchen to the stage: "Clear the hob" read plain "Done" for the stage, with no "check it". After nine minutes the tick is stopped, and so it is after eleven if he ticks nothing else first.

**2. On a phone that's held sideways, a preview's warnings can't be read.**
- Input: the window is 844 × 390. Jo has ticked "Griddle" (5) for Pancakes. The producer changes Pancakes to "Off set", and presses Preview.
- Right: they can read "“Griddle” would need checking" before they publish. Showing what a reshuffle would do is the app's purpose.
- Seen: a green "No setup gets squeezed out", "1 finished job stays ticked" and Publish. The warnings are in a strip 4 pixels high. At 844 × 340, with Pancakes moved to the sofa instead, the strip has no height: "1 setup gets squeezed out" shows, but not which. Held upright, a preview is readable.

**3. If the page can't tell whether a Publish was saved, it makes the same moves again, and offers an order that nobody chose.**
- Input: the producer drags Curry above Chat, and then Chat above Pancakes, which gives Headlines, Chat, Pancakes, Curry, Weather. Publish is saved, but the line drops before the reply. Their session ends meanwhile, by a new password on another device, and they sign in again on that page. Losing just the writes' replies for a minute does the same. Both are rare: an ordinary outage, a flaky line and a restart were all fine.
- Right: told "This may or may not have been saved. Please check", they see the order that they published.
- Seen: the screen had Headlines, Curry, Chat, Pancakes, Weather, as a preview that said "Curry fits again", while the crew had the published order. Publish then said "Your earlier try was saved", and left that preview up. One more Publish sent it to the crew.

**4. A show's title with no spaces makes the page wider than a phone.**
- Input: the title is "GoodMorning_Weekend_Special_2027_03_06", and the screen is 375 pixels wide.
- Right: it wraps, as a segment's or a job's does.
- Seen: the show's page is 597 pixels wide. With 80 characters it's 1,153, the bar with Shows, Studio and People is stretched to match, and the first screen is 792.

### For the owner to decide
1. **One click on "Back" reopens an old show, and its real end can't be restored.** Two days after a show had ended at 07:30, "Back" put it on air without asking. "End show" then left "2780 min over", and Weather "Ran 07:25–05:50". Likewise, taking back the only press after the planned end leaves no "Go on air".
2. **A disabled producer's invitations still work.** Pat invited a second address as a producer, and was then disabled. Pat accepted that invitation afterwards, and disabled the first producer. People does list it as "Invited", but not by whom.
3. **A "check it" mark can go while the work is still undone.** "Griddle" is ticked, and Curry is moved ahead of Pancakes, which marks it. Sam sets the kitchen up for Curry and ticks both jobs. Curry is then dropped, and "Griddle" reads plain "Done", with "Nothing needs attention".
4. **The Crew tab, which is what gets printed, doesn't say who has left.** With Sam disabled, his card has its usual times and no flag. Nor does the preview that puts back a standby segment say that its job is a leaver's.
5. **After a press that "may or may not have been saved", the next cut's press is refused once,** even 12 minutes later. It says "Your earlier try was saved, so this one wasn't sent", which can be read as success. Until "Next: Chat" was pressed again, Priya's sofa job said "Clear for 1 more min". This took a minute of losing just the writes' replies.
6. **A show that's on air past midnight loses its card.** At 00:02 the first screen said "No shows are coming up", and the show was only in the table.

### Also tried, and nothing found
- Two producers, two floor managers and two stagehands at once in Chromium, for about 12,000 random steps. No page or server panicked.
- Publishing or calling through cut, hung and flaky lines, and publishing through a 502, a killed server and a change of tab. Ticks and unticks that arrive late or overlap.
- Double clicks on "Still good", "Let in", "Remove" and Publish. Dragging while a segment is added. The browser's Back with a dialog or a trial open, and after signing out.
- Deleting a show or a segment as its jobs change, removing an area that a form or a trial uses, and going on air under an open "Edit show".
- Odd names from strangers, inviting one address twice, a disabled invitee's link, and restarting with ADMIN_EMAIL set to a disabled producer, a stagehand or a new address.
- Plain HTTP under a local name, eight hidden tabs, a second server on the same data, data behind a link, and DATA_THERE with none. Printing in dark mode, five languages and time zones, and 1,800 shows.

Not tried: a release, its Dockerfile, and backups.
