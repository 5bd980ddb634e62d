# Reviews

## 2027-01-08, at 46143be
Three bugs, all in the page. None loses data or lets anyone do what they shouldn't.

The cases use the ticket's Daybreak: crew call 06:00, on air 07:00, and Headlines (Desk, 5 min), Pancakes (Kitchen, 5), Chat (Sofa, 10), Curry (Kitchen, 5) and Weather (Desk, 5). Sam has "Clear the hob" (6) and then "Big pans" (3) for Curry, Jo has "Weather map" (8) for Weather, and Priya has "Mugs" (4) for Chat.

### Bugs, worst first
**1. A setup that doesn't fit gets no "may not be ready", and the panel can make it sound finished.**
- Input: Chat is 8 minutes, so Curry needs 9 and has 8. Presses come at 07:00, 07:05 and 07:10. "Big pans" is ticked, and "Clear the hob" isn't. Look at 07:16, and at 07:18, when Chat is due to end.
- Right: the panel and the top of Setups warn that Curry may not be ready, with 6 min unticked. NOTES.md says that once the segment on air is due to end, "the panel goes on warning" if the next one's jobs aren't ticked, and that the notice is at the top of Setups too.
- Seen: at both times, all that the panel says of Curry is "Curry is 1 min short. The jobs that run over are already done." The top of Setups says nothing of it, and nor does it with neither job ticked, though Curry's own card says "1 min short". At 07:18 Sam's job reads "On next, any moment". The warning first appears at 07:19, when the overrun has made the setup fit. With Chat at 9 minutes, which is the easier case, it's there at 07:16.

**2. A handover isn't stopped by a change that comes during the floor manager's own slow save.**
- Input: the show is on air, and Fran is on the Crew tab. She presses "Next: Pancakes", and her line stalls for 3 seconds. Meanwhile she opens "Hand over" for Sam and chooses Priya, and the dialog says "2 jobs and 9 min". Another floor manager gives Sam "Oven gloves" (1) for Curry. The line recovers, and 2 seconds later she confirms.
- Right: nothing moves, and the dialog stays open. NOTES.md says that a change "stops one confirmation even if the dialog has caught up by itself". Without the stall, it does.
- Seen: the figures changed to "3 jobs and 10 min", and her first confirmation gave Priya all three. So the jobs that moved were those on the screen by then, but nothing told her that they had changed.

**3. A show whose jobs are all on standby says that it has none.**
- Input: the producer drops Chat, Curry and Weather, and opens Crew and then Setups.
- Right: words that are true, since every job is still saved and still has its stagehand.
- Seen: "Nobody has any jobs in this show yet." and "The floor manager hasn't added any jobs yet."

### For the owner to decide
Each of these follows NOTES.md or README.md, or isn't covered by them, and could hurt someone.
1. **A handover on air can overload the taker with no warning,** because an unticked job can be planned for minutes that have gone. Presses come at 07:00, 07:05 and 07:13, "Mugs" is ticked, and at 07:13 Sam's jobs go to Jo. She has 17 min of work left, all due by 07:28. The dialog names no clash, "Weather map" reads 07:05–07:13, and the panel says "Nothing needs attention".
2. **"Clear" outlasts a line that dies silently.** With Sam's traffic held and Curry then called, his kitchen job said "Clear for 5 more min" for 36 seconds. A page that was woken on a dead line said "Clear" for 8 seconds, and one whose server was killed for 3.
3. **One press from a fast clock freezes every countdown.** With the second press recorded at 08:05 and the third made at 07:10, Sam read "Clear for 10 more min" at 07:10, and still at 07:22, when Curry was overdue. Nothing questions such a press.
4. **Work to check has no cue.** "Mugs" is ticked, and Pancakes is moved to the sofa and called. Priya is asked to check it, and her row doesn't say "keep out". Only the sign names the sofa.
5. **A leaver's "check it" job can't be cleared or handed over** (the open question in NOTES.md). After a new day, Sam's ticked "Clear the hob" stays flagged. Adding a job to redo it makes Curry "5 min short", with "no time" for the new job.
6. **Two stagehands with one name look the same.** "Who takes them" offered "Jo" and "Jo". Areas can look alike too: "Kitchen" with a Cyrillic "і" was accepted as a second area.
7. **A new crew call can squeeze a setup that its dialog didn't warn of.** A 20-minute job for Headlines, added while a crew call of 06:55 was on its way, left it 15 min short. The panel does then say so.
8. **A show that nobody ends blocks the next day's.** That one's "Go on air" is refused, and its cues say "Shows overlap", until someone ends the first.

### Also tried, and nothing found
- In Chromium against the built server, 80 generated shows, called, uncalled, ended and past midnight, with slow clocks and ticks. Job times, each handover's figures, warning and saved result, and 409 cues agreed with a separate minute-by-minute model.
- Handovers by a visitor, a producer and a stagehand, and to people who can't take them. Sixty races between two floor managers each had one winner. A handover confirmed while the server was down went through after the restart, and the producer's trial survived.
- A handover's dialog across an outage, a hidden tab, a restart and a 15-minute wait. Job and segment dialogs overtaken by a handover, a reshuffle or another producer. Copying a show during a trial. Publishing as the clock moves and a tick arrives.
- Inviting an address that has an account, disabling someone whose page is open, and adding a job after a restart with the clock set back.
- 200 segments and 500 jobs: each tab opened, and a publish, a tick and a handover each finished, in under a second. The dialog fits a phone. Dates up to 9999, impossible dates, and markup in a title.
- A journal cut short is refused after a clean stop. After a kill, the store opens without the lost writes and says nothing.
