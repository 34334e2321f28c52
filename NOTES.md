# Notes

## Open questions
- **Should a listener wait for an entry point after a break?** It never got the break's own frames, so a plain `FRAME` after one may not decode, and that's likeliest after `RESUME`. Today that frame is sent, and it's up to the studio to make it an `ENTRY`. The broker could pad until the next entry point, but listeners would miss some of the show.
- **Should a crash use up a break's clips for good?** Today it does, for the whole audience, and nothing gives those holds back. So a clip with a limit of 1 may never reach them. Holding each clip only as its turn comes would strand fewer, but would need a save in the middle of each break.
- **May old listeners be forgotten?** Anyone can give a new name, and plays are kept for good, in memory. With 96 MB, 170,000 names with eight plays each filled it. Every break is then padding, and no clip can be stored, until the broker is given more memory. Forgetting a name would reset its limits, and the alternative is to keep the plays on disk.
- **Is the planner good enough for several large groups, or for dozens of groups on a clip?** The first can leave needless padding, and the second can be slow enough that breaks are padded (README.md has the figures). Planning once for all listeners with the same region and history would leave time for a longer search. A lower limit on groups would settle the second.
- **Should a clip that's free always be found?** A break that follows a cut one at once may go without the clips that were cut, and a fifth connection with one name may get padding. Both are rules below. Curing them would make that listener's audio wait for more saves.

## Rules that must always hold
1. I never drift behind the show: a break's clips and padding take exactly as many frames as the break.
2. I never hear a clip more often than its limit, even if I connect twice or the broker crashes.
3. A clip counts as played only if all its frames were sent to me.
4. I only hear clips that are meant for my region.
5. I never hear two clips in a row that mustn't be adjacent.
6. My audio starts at a clean entry point.
7. Only the studio can publish, or change the clips.
8. Within the planner's limit (README.md), I never get a lineup when an equally full one has only clips that I've heard less often than its most-heard clip.
9. I'm never given more padding to spare me a repeat.
10. With up to 1,000 listeners, slow planning never costs me all my clips, so long as no thirteen clips fit in the break.
11. Within the planner's limit (README.md), I never get padding that another lineup would have filled.

## Other rules
- A repeat limit never resets. It spans breaks, shows, connections and restarts.
- A clip that's cut off doesn't use up the limit, so a listener may hear the start of a clip more often than that.
- A listener is whoever gives that name. Listeners don't sign in, so the limit is for each name, and they state their own region.
- Equal length means equal bytes. Every frame of a show has the same size, so a codec with a variable rate has to pad its frames.
- A newcomer waits for the next entry point of the show itself. One that arrives in a break hears none of that break.
- A break is filled as fully as the planner can manage. Among the fullest lineups, the listener gets one whose most-heard clip has been heard the fewest times. Held plays count as heard, and a tie that remains may go either way.
- Two connections with one name that start a break together are planned from the same counts, so they may get the same clips.
- A break is planned again if one of its clips is used up or removed before it can be held. After four plans it's all padding, as may happen to a fifth connection with one name.
- Padding comes after the clips, and is never used to separate two that share a group.
- A break that ends early cuts its clip off at once. `RESUME` outside a break does nothing.
- A break's clips are held on disk as it starts. Those that aren't finished are given back, at the show's next frame or when the show or the connection ends. They count as held until that's saved, so a break that follows at once may go without them.
- After a crash, the clips that were on hold stay held for good. So does a clip if the write of its last frame fails. A held clip uses up the limit, but doesn't count as played.
- If a listener's holds can't be saved within two seconds, for all its plans together, or memory is short, its break is all padding. The time that the broker spends planning lineups of up to twelve clips, for anyone, isn't part of those two seconds. Its audio waits for both, and then catches up.
- Plays go by the clip's name, and are kept for good. Removing or replacing a clip doesn't reset them, so use a new name to start again.
- A clip that's removed or replaced during a break still plays in that break.
- A clip gets `ERR full` unless it leaves memory for the tallies, and for the store to write out the largest clip. So a 16 MiB clip needs a limit of about 170 MB. A removed clip's memory isn't free until the store has finished any compaction that it's in.
- One show is on the air at a time. It ends if the studio is silent for 15 seconds, sends a frame out of order or sends a line that isn't understood. Off the air, a connection may be silent for a minute.
- A listener is disconnected if it sends anything after its first line, closes its sending side, or reads nothing for a minute.
- Listeners leave 16 connections free for the studio.
