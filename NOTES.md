# Notes

## Open questions
1. **Should an old overlap's warnings go once the shared minutes have passed?** They don't. They last until the two shows' times no longer overlap, whatever the clock says, since a live show can overrun.

## Rules that always hold
Who may see and do what:
- A visitor, or a newcomer who hasn't been given a role, sees nothing of the shows, the studio or the crew, and changes none of them.
- Everyone in the crew sees every show, with its windows and everyone's jobs.
- Only a producer makes a show, or changes its times, its segments or their order.
- Only a floor manager adds a job, or changes what it is, how long it takes or whose it is.
- Only a job's own stagehand ticks it off, or takes the tick back.
- Only producers and floor managers change the studio's areas, let people in, or see email addresses.

The studio:
- No change makes two shows share a minute of the studio that they didn't share before.
- A show holds the studio from its crew call until its last segment ends, or until its on-air time if it has none. Standby takes no time, and minutes past midnight belong to the later days. One show's crew call may be the minute at which another ends.

Windows, within one show:
- No job is ever planned for a time when its area is on camera.
- A setup fits exactly when its jobs' total minutes fit between the area's previous segment and its own.
- Nobody is planned to do two jobs at once.
- A stagehand's list has each of their jobs once, and nobody else's.

Reshuffles:
- A reshuffle never loses or repeats a segment, and changes no job.
- A reshuffle is only published if it does what its preview showed.
- Editing a segment changes only the details that the producer altered.
- Finished work is never erased. A ticked job can't be edited, given to someone else or deleted, and nor can its segment or its show be deleted.
- A finished job never reads as plain "Done" for a day that its stagehand didn't vouch for.
- Every job belongs to a segment that exists, no segment is in a show twice, and every segment's area exists.

## Other rules that a user would notice
- Lengths are whole minutes, from 1 to 240. A show has at most 200 segments and 500 jobs.
- An area's first window opens at the show's crew call, which the producer sets.
- A setup's jobs are done one after another, whoever does them, so two stagehands can't share its minutes by working at once.
- A finished job still counts against its window, so a setup can be both finished and too long, and is shown as both. It also still takes up its stagehand's time, so a tick never moves anyone's times, and another job can clash with it.
- A tick isn't refused while the area is on camera. It reports work that's already done, and a live show drifts from its timings.
- A segment that's off set, such as a break, takes time but blocks no area. Its own jobs can be done from the crew call on.
- A new segment goes at the end, and is saved at once. An unpublished reshuffle lasts only while its show is open, and the page asks before leaving.
- The producer may publish a reshuffle that squeezes setups out, and the floor manager may add a job that doesn't fit. Both are flagged, not refused.
- A show's day and times are saved at once. The dialog warns of the setups that they'd squeeze, the jobs that would clash and the finished ones that would newly need checking, but unlike a reshuffle, they aren't refused if the jobs have changed since.
- When a setup doesn't fit, the jobs that are squeezed out are its last ones. The floor manager chooses their order. Those that do fit may wait for their stagehands, for whatever minutes they leave spare.
- A job gets its stagehand's first free gap that comes after the jobs ahead of it in its setup, and leaves room for those behind it. A job that clashes keeps its room, so that someone else can take it. One that's squeezed out doesn't.
- Earlier segments get first call on a stagehand. A job with no gap left "clashes", which doesn't change whether its setup fits. An earlier setup's job never waits to avoid a clash.
- A finished job is marked "check it", with the reasons, if its segment has changed area, if another segment has been put into the area before it, or while its show's day isn't the one that it was ticked for. It stays ticked, and its stagehand clears the mark with "Still good". A new title or new times mark nothing.
- A stagehand's list, and their card on the Crew tab, is only headed "All done" if nothing is left to do or to check. Otherwise the heading counts each, leaving out standby.
- A tick that an earlier release saved counts for the day that its show was on at the upgrade.
- Nobody is asked to check a job that's on standby, though its stagehand's list says if it was done for another day. The preview that puts it back names it.
- A tick goes by the day and the running order that its stagehand was shown, so one that a change overtakes is kept and marked. If a job, its day, its area or the segments that use that first change on their screen, their next press on it is stopped once.
- A segment can only be deleted from standby. Its unfinished jobs go with it, as a deleted show's do.
- A job can only be given to a current stagehand. If they leave, or have left when a show's jobs are repeated, their unfinished jobs are flagged for someone else. A stagehand who is promoted can still tick theirs.
- If a job is marked "check it" and its stagehand is no longer one, the show's panel says so, and that someone else needs to look at it. The tick and the mark stay, and nobody else can alter them. A job that's added to redo it counts against the window as well.
- A stagehand who has been invited can be given jobs before they accept. If the invitation is withdrawn, those jobs stay, as "A former invitee", and are flagged for someone else. Inviting that address afresh doesn't give them back.
- No two areas have the same name, whatever their case, extra spaces or unseen characters, and none is called "Off set". One can't be removed while any show uses it.
- The first screen has cards for the next seven shows, from today's on, in the order that they go on air.
- Making or copying a show, changing its day or times, adding a segment and publishing a reshuffle are each refused if they'd share a new minute. The refusal names the show in the way whose crew call is earliest, with its day and the times that it holds. What was typed or tried out stays on the screen.
- A show with no segments, whose crew call is its on-air time, holds no minute, so it's never in the way.
- Shows that an earlier release saved overlapping still open, and can be changed in any way that adds no shared minute. While they share any, each one's page names the other, and its cues say "Shows overlap: ask before going in" wherever they'd say "Clear".
- A show can't be put on a day that has ended everywhere. One that has gone out can still be corrected and ticked.
- Times are the studio's, on a 24-hour clock. The on-air sign and the warnings about lateness go by each device's clock and time zone, and never refuse anything.
