# Notes

## Open questions
1. **Should a job's first "Still good" be stopped by the change that brought it?** The rule is that the next press on a changed job is stopped once, but that button only appears to say that the job has changed, and the ticket's case 6 has it accepted. So it's accepted at once. Any later change stops it, and the job's checkbox is always stopped.

## Rules that always hold
Who may see and do what:
- A visitor, or a newcomer who hasn't been given a role, sees nothing of the shows, the studio or the crew, and changes none of them.
- Everyone in the crew sees every show, with its windows and everyone's jobs.
- Only a producer makes a show, or changes its times, its segments or their order.
- Only a producer or a floor manager calls a show, or takes a press back.
- Only a floor manager adds a job, or changes what it is, how long it takes or whose it is.
- Only a job's own stagehand ticks it off, or takes the tick back.
- Only producers and floor managers change the studio's areas, let people in, or see email addresses.
- Nobody joins by an invitation whose sender has since been disabled or demoted.

The studio:
- No change makes two shows share a minute of the studio that they didn't share before.
- A show holds the studio from its crew call until its last segment ends, or until its on-air time if it has none. That goes by planned times, so a press never changes it. Standby takes no time, and minutes past midnight belong to the later days. One show's crew call may be the minute at which another ends.
- Only one called show is on air at once.

Calling a show:
- While a called segment is on air, no up-to-date page says that its area is clear, whatever that device's clock says.
- Only "Back" alters the record. No reshuffle or edit changes the order, areas or real times of what has gone out.
- A press does what its button said, once, or is refused. It never changes a job or marks a tick.

Handovers:
- A handover moves exactly the jobs that its dialog showed, or none.
- Only a floor manager hands jobs over, and no job is lost or repeated.

Windows, within one show:
- No job is ever planned for a time when its area is on camera.
- A setup fits exactly when its jobs' total minutes fit between the area's previous segment and its own.
- Nobody is planned to do two jobs at once.
- A stagehand's list has each of their jobs once, and nobody else's.

Reshuffles:
- A reshuffle never loses or repeats a segment, and changes no job.
- A reshuffle is only published if it does what its preview showed.
- However often Publish is pressed, a reshuffle is made once at most.
- Editing a segment changes only the details that the producer altered.
- Finished work is never erased. A ticked job can't be edited, given to someone else or deleted, and nor can its segment or its show be deleted.
- A finished job never reads as plain "Done" for a day that its stagehand didn't vouch for.
- If a job changes on its stagehand's screen, their next press on it is stopped once, however long they wait and whatever else they save. The one exception is in the open question above.
- Every job belongs to a segment that exists, no segment is in a show twice, and every segment's area exists.

## Other rules that a user would notice
- Lengths are whole minutes, from 1 to 240. A show has at most 200 segments and 500 jobs.
- An area's first window opens at the show's crew call, which the producer sets.
- A setup's jobs are done one after another, whoever does them, so two stagehands can't share its minutes by working at once.
- A finished job still counts against its window, so a setup can be both finished and too long, and is shown as both. It also still takes up its stagehand's time, so a tick never moves anyone's times, and another job can clash with it.
- A tick isn't refused while the area is on camera. It reports work that's already done, and a live show drifts from its timings.
- A segment that's off set, such as a break, takes time but blocks no area. Its own jobs can be done from the crew call on.
- A new segment goes at the end, and is saved at once. An unpublished reshuffle lasts only while its show is open, and the page asks before leaving.
- If the page can't tell whether a Publish was saved, its trial closes as soon as the server shows that it was, whatever others have changed since. Otherwise the trial stays, and can be published.
- The producer may publish a reshuffle that squeezes setups out, and the floor manager may add a job that doesn't fit. Both are flagged, not refused.
- A show's day and times are saved at once. The dialog warns of the setups that they'd squeeze, the jobs that would clash and the finished ones that would newly need checking, but unlike a reshuffle, they aren't refused if the jobs have changed since.
- When a setup doesn't fit, the jobs that are squeezed out are its last ones. The floor manager chooses their order. Those that do fit may wait for their stagehands, for whatever minutes they leave spare.
- A job gets its stagehand's first free gap that comes after the jobs ahead of it in its setup, and leaves room for those behind it. A job that clashes keeps its room, so that someone else can take it. One that's squeezed out doesn't.
- Earlier segments get first call on a stagehand. A job with no gap left "clashes", which doesn't change whether its setup fits. An earlier setup's job never waits to avoid a clash.
- A finished job is marked "check it", with the reasons, if its segment has changed area, if another segment has been put into the area before it, or while its show's day isn't the one that it was ticked for. It stays ticked, and its stagehand clears the mark with "Still good". A new title or new times mark nothing.
- A stagehand's list, and their card on the Crew tab, is only headed "All done" if nothing is left to do or to check. Otherwise the heading counts each, leaving out standby.
- A tick that an earlier release saved counts for the day that its show was on at the upgrade.
- A job that its stagehand is asked to check gets the cue that an unticked job would. Plain "Done" and standby get none, and no cue refuses "Still good".
- Nobody is asked to check a job that's on standby, though its stagehand's list says if it was done for another day. The preview that puts it back names it.
- A tick goes by the day and the running order that its stagehand was shown, so one that a change overtakes is kept and marked.
- A job has changed on its stagehand's screen if its title, its minutes, its day, its area or the segments that use that first have changed since the page last had it, even if they've changed back. The stop lasts through other tabs, other screens and standby, but not a reload, and a double press counts as one.
- A segment can only be deleted from standby. Its unfinished jobs go with it, as a deleted show's do.
- A job can only be given to a current stagehand. If they leave, or have left when a show's jobs are repeated, their unfinished jobs are flagged for someone else. A stagehand who is promoted can still tick theirs.
- If a job is marked "check it" and its stagehand is no longer one, the show's panel says so, and that someone else needs to look at it. The tick and the mark stay, and nobody else can alter them. A job that's added to redo it counts against the window as well.
- A stagehand who has been invited can be given jobs before they accept. If the invitation is withdrawn, those jobs stay, as "A former invitee", and are flagged for someone else. Inviting that address afresh doesn't give them back.
- When someone is disabled or given a lower role, everyone whom they invited and who hasn't accepted is disabled in the same step, whatever their own role. Their jobs stay theirs, and are flagged. An invitation that was sent again belongs to its latest sender.
- Enabling or promoting the sender revives nothing, and nor does enabling the invitee. They have to be invited again as well.
- No two areas have the same name, whatever their case, extra spaces or unseen characters, and none is called "Off set". One can't be removed while any show uses it.
- The first screen has cards for the next seven shows, from today's on, in the order that they go on air.
- Making or copying a show, changing its day or times, adding a segment and publishing a reshuffle are each refused if they'd share a new minute. The refusal names the show in the way whose crew call is earliest, with its day and the times that it holds. What was typed or tried out stays on the screen.
- A show with no segments, whose crew call is its on-air time, holds no minute, so it's never in the way.
- Shows that an earlier release saved overlapping still open, and can be changed in any way that adds no shared minute. While they share any, whatever the clock says, each one's page names the other, and its cues say "Shows overlap: ask before going in" wherever they'd say "Clear".
- A show can't be put on a day that has ended everywhere. One that has gone out can still be corrected and ticked.
- Times are the studio's, on a 24-hour clock. The present minute goes by each device's clock and time zone, but in a called show it's never earlier than the latest press. Lateness never refuses anything.

## Other rules for handing jobs over
- "Hand over", on each card of the Crew tab, gives one person's unfinished jobs in that show to another, including those on standby. They keep their titles, minutes and order. The button isn't printed.
- Finished jobs stay with whoever did them, even those marked "check it", and the dialog says how many. Their card stays too.
- The jobs can be anyone's, even if they've left or been promoted, or their invitation was withdrawn, and the show can be on air. The taker can be anyone else who could be given a new job.
- If all of someone's jobs are on standby, floor managers get a card for them while any is unfinished, so that those can be handed over too. It isn't printed.
- The dialog lists the jobs, and says how many jobs and minutes will move. It names each unfinished job that would clash and doesn't now, whoever's it is, by the show's present times. A clash refuses nothing.
- If one of the jobs to be moved has been added, edited, deleted, reassigned, ticked or unticked since the dialog showed them, nothing moves, and it stays open with the new figures. That stops one confirmation even if the dialog has caught up by itself. A reshuffle, a press, a new order within a setup or a change to someone else's jobs stops none.

## Other rules for calling a show
- The button says "Go on air", then "Next:" with the segment's title, and finally "End show". "Back" takes back the latest press, and can be repeated until nobody has called the show. A copy takes no presses.
- "Go on air" is offered from the crew call until the planned end, if the show has a segment to air. The server refuses it for any other minute.
- For half a second after the button changes, it and "Back" take no click, since that was probably meant for what it said before.
- A press records its device's minute, or the previous press's if that's later. So a segment can really last 0 minutes.
- A press or a "Back" is refused if any other has come since its button was drawn, even one that has been taken back. A press is also refused if another segment is now next, or the show's day has changed. A new title, length or area for the next segment doesn't refuse it.
- Finished segments have their real times, and show their real and planned lengths. The one on air ends after its planned length, or at the present minute if that's later, and the rest follow by planned lengths. Everything on a show's page and its card goes by these times. The table of all shows has planned minutes.
- The sign says how far over or under the show is, against the end as planned when it went on air.
- In a show that nobody has called, the lit sign adds "by the clock". Such a show doesn't count as on air for other shows, so it never stops their presses, and a called show that overruns into its time isn't warned of it.
- A called show is under way from "Go on air" until "End show", however long that takes. Once it has ended it gives no cues, and its jobs can still be ticked.
- An area is "On camera: keep out" from its segment's press until the following one. Once the segment on air is due to end, jobs for the next say "On next, any moment", unless their area is on camera, and the panel goes on warning if they aren't ticked.
- In any show, a setup that's still to come "may not be ready" if its unticked minutes are more than those left before its segment, whether or not it fits. The panel and a preview both say so.
- A setup's "min short" notice names its unticked jobs that are squeezed out, or else its other unticked ones. It only says "already done" if all of its jobs are ticked.
- In any show, the panel names the unticked jobs of the segment on air. That notice and "may not be ready" are also at the top of Setups, where they aren't printed.
- In any show, a page that knows that it has lost the server, or is waiting for it, says "No connection: ask before going in" in place of "Clear". That comes before "Shows overlap", and lasts until the page is up to date again, even if the outage's notice is dismissed.
- A segment that has started can't be moved, dropped or given another area, and nothing can go ahead of it. Its title and planned length can change. A trial that breaks this stays on the screen, and says why it can't be published.
- A segment that's put back from a standby place ahead of the one on air goes straight after that one.
- A called show can't be deleted, or have its day or times changed. After "End show", nothing can be added or put back.
- A press or a "Back" puts an open preview out of date, even the producer's own, so their next Publish is stopped once. The clock moving on doesn't, though the preview follows it.
- A press or a "Back" that would put two shows on air is refused, naming the other. That includes a show on an earlier day that nobody ended.
- While one show is on air, any other that's under way names it, and says "Shows overlap: ask before going in" in place of "Clear".
- The timeline is drawn wide enough for every title, and scrolls. A segment that would still be too narrow is stretched, and one that has run for over 240 minutes is drawn as that long. While a show is under way, it opens at the present minute.
