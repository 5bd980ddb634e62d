# Notes

## Open questions
There are none.

## Rules that always hold
The lines that are indented under a rule say how it works today.

Who may see and do what:
- A visitor, or a newcomer who hasn't been given a role, sees nothing of the shows, the studio or the crew, and changes none of them.
- Everyone in the crew sees every show, with its windows and everyone's jobs.
- Only a producer makes a show, or changes its times, its segments or their order.
- Only a producer or a floor manager calls a show, or takes a press back.
- Only a floor manager adds a job, hands it over, or changes what it is, how long it takes or whose it is.
- Only a job's own stagehand ticks it off, or takes the tick back.
- Only producers and floor managers change the studio's areas, let people in, or see email addresses.
- Nobody joins by an invitation whose sender has since been disabled or demoted.
  - The sender's invitees who haven't accepted are disabled in the same step, whatever their own role. An invitation that was sent again belongs to its latest sender.
  - Enabling or promoting the sender revives nothing, and nor does enabling the invitee. They have to be invited again as well.

The studio:
- No change makes two shows share a minute of the studio that they didn't share before.
  - A show holds the studio, by its planned times, from its crew call until its last segment ends, or until its on-air time if it has none. Standby takes no time, and minutes past midnight belong to the later days. One show's crew call may be the minute at which another ends, and a show that holds no minute is never in the way.
  - A refusal names the show in the way whose crew call is earliest, with its day and the times that it holds. What was typed or tried out stays on the screen.
  - Shows can overlap anyway, if an earlier release saved them so, or if one is under way while another is on air. In the first case each one's page names the other, whatever the clock says, and in the second the one that's waiting does. Those pages say "Shows overlap: ask before going in" in place of "Clear".
- Only one called show is on air at once.
  - A press or a "Back" that would put two on air is refused, naming the other. A show that nobody calls doesn't count as on air, so it stops no press, and a called show that overruns into its time isn't warned of it.

Calling a show:
- While a called segment is on air, no up-to-date page says that its area is clear, whatever that device's clock says.
- Only "Back" alters the record. No reshuffle or edit changes the order, areas or real times of what has gone out.
- A press does what its button said, once, or is refused. It never changes a job or marks a tick.

Windows, within one show:
- No job is ever planned for a time when its area is on camera.
- A setup fits exactly when its jobs' total minutes fit between the area's previous segment and its own.
- Nobody is planned to do two jobs at once.
- A stagehand's list has each of their jobs once, and nobody else's.

Reshuffles:
- A reshuffle never loses or repeats a segment, and changes no job.
- A reshuffle is only published if it does what its preview showed.
- However often Publish is pressed, a reshuffle is made once at most.
- Editing a segment changes only the details that the producer altered.
- Every job belongs to a segment that exists, no segment is in a show twice, and every segment's area exists.

Jobs and ticks:
- A handover moves exactly the jobs that its dialog showed, or none, and no job is lost or repeated.
- Finished work is never erased. A ticked job can't be edited, given to someone else or deleted, and nor can its segment or its show be deleted.
- A finished job never reads as plain "Done" for a day that its stagehand didn't vouch for.
  - A tick vouches for the day and the running order that its stagehand was shown, even if a change overtakes it. One that an earlier release saved with no day counts for the day that its show was on at the upgrade.
  - The job is marked "check it", with the reasons, while its show is on another day, its segment is in another area, or another segment has got into the area ahead of it. It gets an unticked job's cue, and stays ticked. Its stagehand clears the mark with "Still good".
  - If they're no longer a stagehand, the show's panel says so, and that someone else needs to look at it.
  - A job on standby isn't marked, though its stagehand's list says if it was done for another day. The preview that puts it back names it.
- If a job changes on its stagehand's screen, their next press on it is stopped once, however long they wait and whatever else they save. The one exception is a job's first "Still good", which is accepted at once unless the job has changed again since that button appeared.
  - It has changed if its title, its minutes, its day, its area or the segments that use that first have changed since the page last had it, even if they've changed back.
  - The stop lasts through other tabs, other screens and standby, but not a reload. A double press counts as one.

## Other rules that a user would notice
Shows and the studio:
- Lengths are whole minutes, from 1 to 240. A show has at most 200 segments and 500 jobs.
- Times are the studio's, on a 24-hour clock. The present minute goes by each device's clock and time zone, but in a called show it's never earlier than the latest press.
- A show can't be put on a day that has ended everywhere.
- A show's day and times are saved at once. The dialog warns of the setups that they'd squeeze, the jobs that would clash and the finished ones that would newly need checking.
- The first screen has cards for the next seven shows, from today's on, in the order that they go on air.
- No two areas have the same name, whatever their case, extra spaces or unseen characters, and none is called "Off set". One can't be removed while any show uses it.

Segments and reshuffles:
- A segment that's off set, such as a break, takes time but blocks no area. Its own jobs can be done from the crew call on.
- A new segment goes at the end, and is saved at once. An unpublished reshuffle lasts only while its show is open, and the page asks before leaving.
- The producer may publish a reshuffle that squeezes setups out, and the floor manager may add a job that doesn't fit. Both get a warning, and neither is refused.
- If the page can't tell whether a Publish was saved, its trial closes as soon as the server shows that it was, whatever others have changed since. Otherwise the trial stays, and can be published.
- A segment can only be deleted from standby. Its unfinished jobs go with it, as a deleted show's do.

Setups and jobs:
- A setup's jobs are done one after another, in the floor manager's order, so two stagehands can't share its minutes by working at once. When it doesn't fit, its last jobs are the ones that are squeezed out.
- A job gets its stagehand's first free gap that comes after the jobs ahead of it in its setup, and leaves room for those behind it that aren't squeezed out.
- Earlier segments get first call on a stagehand, and their jobs never wait for a later one's. A job with no gap left "clashes". It keeps its room, so that someone else can take it, and doesn't change whether its setup fits.
- A finished job counts against its window, so a setup can be both finished and too long, and is shown as both. It takes up its stagehand's time too, so a tick never moves anyone's times, and another job can clash with it.
- Neither the clock nor a cue ever refuses a tick, since it reports work that's already done.
- A stagehand's list, and their card on the Crew tab, is only headed "All done" if nothing is left to do or to check. Otherwise the heading counts each, leaving out standby.
- A job can only be given to a current stagehand, which includes one who is invited and hasn't accepted. If they're disabled or given another role, their jobs stay theirs, even when a show's jobs are repeated, and the unfinished ones are said to need someone else. Someone who is promoted can tick theirs.
- The same goes if their invitation is withdrawn, and the jobs then belong to "A former invitee". Inviting that address afresh doesn't give them back.

Notices and cues:
- A setup that's still to come "may not be ready" if its unticked minutes are more than those left before its segment, whether or not it fits. The panel and a preview both say so.
- The panel names the unticked jobs of the segment on air. That notice and "may not be ready" are also at the top of Setups, where they aren't printed.
- A setup's "min short" notice names its unticked jobs that are squeezed out, or else its other unticked ones. It only says "already done" if all of its jobs are ticked.
- Once a called segment is due to end, jobs for the next say "On next, any moment", unless their area is on camera, and the panel goes on warning if they aren't ticked.
- A page that knows that it has lost the server, or is waiting for it, says "No connection: ask before going in" in place of "Clear". That comes before "Shows overlap", and lasts until the page is up to date again, even if the outage's notice is dismissed.

Handing jobs over:
- A handover moves one person's unfinished jobs in one show, including those on standby. The jobs can be anyone's, even if they've left, and the show can be on air. The taker can be anyone else who could be given a new job.
- If all of someone's jobs are on standby, floor managers get a card for them while any is unfinished, so that those can be handed over too. Neither that card nor any "Hand over" button is printed.
- The dialog lists the jobs, and says how many jobs and minutes will move, and how many finished ones stay. It names each unfinished job that would clash and doesn't now, whoever's it is, by the show's present times. A clash refuses nothing.
- If one of the jobs to be moved has been added, edited, deleted, reassigned, ticked or unticked since the dialog showed them, nothing moves, and it stays open with the new figures. That stops one confirmation even if the dialog has caught up by itself. No other change stops one.

Calling a show:
- The button says "Go on air", then "Next:" with the segment's title, and finally "End show". "Back" takes back the latest press, and can be repeated until nobody has called the show. A copy of the show has no presses.
- "Go on air" is offered from the crew call until the planned end, if the show has a segment to air. The server refuses it for any other minute.
- For half a second after the button changes, it and "Back" take no click, since that was probably meant for what it said before.
- A press records its device's minute, or the previous press's if that's later. So a segment can really last 0 minutes.
- A press or a "Back" is refused if any other has come since its button was drawn, even one that has been taken back. A press is also refused if another segment is now next, or the show's day has changed, but not for a new title, length or area.
- Finished segments have their real times, and show their real and planned lengths. The one on air ends after its planned length, or at the present minute if that's later, and the rest follow by planned lengths. Everything on a show's page and its card goes by these times, and the table of all shows by planned ones.
- The sign says how far over or under the show is, against the end as planned when it went on air. In a show that nobody has called, it says "by the clock".
- A called show is under way from "Go on air" until "End show", however long that takes, and gives no cues after that.
- A segment that has started can't be moved, dropped or given another area, and nothing can go ahead of it. Its title and planned length can change. A trial that breaks this stays on the screen, and says why it can't be published.
- A segment that's put back from a standby place ahead of the one on air goes straight after that one.
- A called show can't be deleted, or have its day or times changed. After "End show", nothing can be added or put back.
- A press or a "Back" puts an open preview out of date, even the producer's own, so their next Publish is stopped once. The clock moving on doesn't, though the preview follows it.
- The timeline is drawn wide enough for every title, and scrolls. A segment that would still be too narrow is stretched, and one that has run for over 240 minutes is drawn as that long. While a show is under way, it opens at the present minute.
