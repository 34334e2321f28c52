# Notes

## Open questions
None.

## Rules that must always hold
"I" am a listener. What's said of a break's lineup also goes for the lineup of any frames that are added to it.

1. I never drift behind the show: a break's clips and padding take exactly as many frames as the break, however often it's extended.
2. My audio starts at a clean entry point.
3. I only hear clips that are meant for my region.
4. I never hear a clip more often than its limit, even if I connect twice or the broker crashes.
5. However long a break gets, no clip plays twice in it on my connection, and I never hear two rivals in a row.
6. A clip counts as played only if all its frames were sent to me. Saving a batch twice leaves the same holds and plays as saving it once.
7. No clip is given out beyond its order's total, or to me more often in one show than its order allows, even if everyone starts a break at once, I connect twice or the broker crashes.
8. Within the planner's limits (README.md), I get the best lineup. A house clip never takes a place that an ordered clip could have had. With those ordered clips, no lineup is fuller, and none that's as full has a most-heard house clip that I've heard less. Even beyond the limits, I'm never given more padding to spare me a repeat.
9. With up to 1,000 listeners, slow planning or a busy processor never costs me all my clips, so long as no thirteen clips fit in the break. The one exception is that I get `SKIP` if I fall about 1,000 frames behind.
10. My break starts about as soon when other listeners share a name as when they don't.
11. A pause of under 15 seconds from the studio never ends the show, or disconnects me while I keep reading, however full the broker is.
12. The broker never refuses a clip for good because of clips that it no longer has.
13. Only the studio can publish, or change the clips or the orders.

## Other rules

### Limits and plays
- A limit never resets, and nor does an order's total. Plays go by the clip's name, and outlast shows, restarts, the clip's removal or replacement, and its order's cancellation. Use a new name to start again.
- A listener may hear the start of a clip more often than its limit, since one that's cut off is given back.
- Unfinished clips are given back at the show's next frame, or when the show or the connection ends. They count as held until that's saved, so a break right after a cut one may miss a clip that's free.
- A clip stays held for good if the write of its last frame fails.
- An order's last plays go to whichever listeners are planned first.
- A listener that's behind gets the orders as they are when it reaches the break, or its added frames. Its plays count toward the show that the break was in, even if the next has begun.

### Breaks
- A newcomer waits for an entry point of the show itself, so one that arrives in a break hears none of that break.
- The frame after a break is sent as it came, even if it isn't an entry point.
- A break that ends early cuts its clip off at once. `RESUME` outside a break does nothing.
- Padding never keeps rivals apart.
- A clip that's removed or replaced during a break still plays in it, if it's already held. For added frames, a clip that has played goes by its name, and by the groups that it had as it played.
- With no orders, two connections with one name that start a break together are planned from the same counts. With any order, each listener is planned as if the holds of those before it were already saved. Either way, both may get the same clip if its limits allow.
- A break is planned again if one of its clips is used up or removed before it can be held. After four plans it's all padding, so with no orders a fifth connection with one name may miss a clip that's free.
- If a listener's holds can't be saved within two seconds, for all its plans together, its break is all padding. Its audio waits meanwhile, and then catches up. Time that the broker is busy, or is kept from running, isn't part of those two seconds. But while anyone's lineup of over twelve clips is waiting to be saved, all the time counts, except for planning shorter lineups.

### Memory
- A clip gets `ERR full` unless it also leaves memory for the tallies. A 16 MiB clip needs a limit of about 180 MB.
- Breaks are all padding once more holds would leave too little for a burst of the largest frames, to the listeners that are there or to a quarter of a full audience, whichever is more. A new listener gets `ERR busy` if there's too little for one more.
- A break ends for each listener when it gets to the show's next frame or its end. So one that has stopped reading keeps a removed clip's room until it's disconnected.

### Connections
- A show ends after 15 seconds of silence whether or not its replies are getting through to the studio. It also ends if a reply has no room in the network for that long. Off the air, a studio may be silent for a minute.
- A listener is disconnected if it sends anything after its first line, closes its sending side, or reads nothing for a minute.
- Listeners leave 16 connections free for the studio.
