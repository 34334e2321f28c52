# Notes

## Open questions
None.

## Rules that must always hold
1. I never drift behind the show: a break's clips and padding take exactly as many frames as the break, however often it's extended.
2. I never hear a clip more often than its limit, even if I connect twice or the broker crashes.
3. A clip counts as played only if all its frames were sent to me, in a break's added frames too.
4. I only hear clips that are meant for my region.
5. I never hear two clips in a row that mustn't be adjacent, even where a break was extended.
6. My audio starts at a clean entry point.
7. Only the studio can publish, or change the clips or the orders.
8. Within the planner's limit (README.md), I never get a lineup when an equally full one with the same ordered clips has only house clips that I've heard less often than its most-heard house clip.
9. Among lineups with the same ordered clips, I'm never given more padding to spare me a repeat.
10. With up to 1,000 listeners, slow planning or a busy processor never costs me all my clips, so long as no thirteen clips fit in the break. The one exception is that I get `SKIP` if I fall about 1,000 frames behind, even if planning was the cause.
11. Within the planner's limit (README.md), I never get padding that another lineup with the same ordered clips would have filled.
12. I never lose a play because a save was made twice: running a batch again leaves the same holds and plays as running it once.
13. No clip is given out beyond its order's total, even if everyone starts a break at once or the broker crashes.
14. I never hear an ordered clip more often in one show than its order allows, even if I connect twice.
15. Within the planner's limit (README.md), a house clip never takes a place that an ordered clip could have had.
16. No clip plays twice on my connection in one break, however long it gets.
17. The broker never refuses a clip for good because of clips that it no longer has.
18. A pause of under 15 seconds from the studio never ends the show, or disconnects me while I keep reading, however full the broker is.
19. My break starts about as soon when other listeners share a name as when they don't.

## Other rules
- A repeat limit never resets. It spans breaks, shows, connections and restarts, and names are never forgotten.
- A clip that's cut off doesn't use up the limit, so a listener may hear the start of a clip more often than that.
- A listener is whoever gives that name. Listeners don't sign in, so the limit is for each name, and they state their own region.
- Equal length means equal bytes. Every frame of a show has the same size, so a codec with a variable rate has to pad its frames.
- A newcomer waits for the next entry point of the show itself. One that arrives in a break hears none of that break.
- The frame after a break is sent as it came. It's up to the studio to make it an entry point, also after `RESUME`.
- A break gets its ordered clips first, and is then filled as fully as the planner can manage. Among the fullest lineups, the listener gets one whose most-heard house clip has been heard the fewest times. Held plays count as heard, and a tie that remains may go either way.
- With no orders, two connections with one name that start a break together are planned from the same counts, so they may get the same clips. With any order, each listener is planned as if the holds of those before it were already saved.
- A break is planned again if one of its clips is used up or removed before it can be held. After four plans it's all padding, so with no orders a fifth connection with one name may miss a clip that's free. In a large audience, those plans wait for everyone's first.
- Padding comes after the clips, and is never used to separate two that share a group. So the first clip in a break's added frames can't share a group with the last one before it, even if padding came between them.
- The frames that `EXTEND` adds get a lineup of their own, which is chosen and held as the first of them comes. What these notes say of a break's lineup, holds and padding goes for each such lineup. An earlier one is never changed, so its padding stays.
- For added frames, a clip that has played in the break goes by its name, and by the groups that it had as it played, even if it has since been replaced or removed. Each connection remembers its own, so two with one name may both get a clip in one break, as they may without `EXTEND`.
- A break that ends early cuts its clip off at once. `RESUME` outside a break does nothing.
- A break's clips are held on disk as it starts. Those that aren't finished are given back, at the show's next frame or when the show or the connection ends. They count as held until that's saved, so a break right after a cut one may miss a clip that's free, under its limit or its order's total.
- After a crash, the clips that were on hold stay held for good. So does a clip if the write of its last frame fails. A held clip uses up the limit and its order's total, but doesn't count as played.
- If a listener's holds can't be saved within two seconds, for all its plans together, or memory is short, its break is all padding. Time that the broker is busy, or is kept from running, isn't part of those two seconds. But while anyone's lineup of over twelve clips is waiting to be saved, all the time counts, except for planning shorter lineups. Its audio waits for both, and then catches up.
- Plays go by the clip's name, and are kept for good. Removing or replacing a clip doesn't reset them, so use a new name to start again.
- An order's total is for all time, so canceling an order and placing it again doesn't reset it. Its last plays go to whichever listeners are planned first.
- A listener that's behind gets the orders as they are when it reaches the break, or its added frames. Its plays count toward the show that the break was in, even if the next has begun.
- A clip that's removed or replaced during a break still plays in that break, if it's already held.
- A clip gets `ERR full` unless it leaves memory for a full audience, for the tallies, and for the store to write out the largest clip. So a 16 MiB clip needs a limit of about 180 MB.
- Memory is short once more holds would leave too little for a burst of the largest frames, to the listeners that are there or to a quarter of a full audience, whichever is more. A new listener gets `ERR busy` if there's too little for one more.
- A clip's room comes back within five seconds of its removal or replacement, or of the end of any break that's still playing it. A break ends for each listener when it gets to the show's next frame or its end, so one that has stopped reading keeps its clips until it's disconnected.
- One show is on the air at a time. It ends if the studio is silent for 15 seconds, whether or not its replies are getting through. It also ends if the studio leaves a reply with no room in the network for that long, sends a frame out of order or sends a line that isn't understood. Off the air, a connection may be silent for a minute.
- A listener is disconnected if it sends anything after its first line, closes its sending side, or reads nothing for a minute.
- Listeners leave 16 connections free for the studio.
