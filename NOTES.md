# Notes

## Open questions
- **Over what time does a repeat limit run?** The spec gives none, so it never resets. It spans breaks, shows, connections and restarts.
- **Does a clip that was cut off use up the limit?** The spec says that it isn't played, so it doesn't. A listener may hear the start of a clip more often than its limit.
- **Who is a listener?** Whoever gives that name. Listeners don't sign in, so the limit is for each name, and they state their own region.
- **Does "equal-length" mean bytes?** It's taken to. Every frame of a show has the same size, so a codec with a variable rate has to pad its frames.

## Rules that must always hold
1. I never drift behind the show: a break's clips and padding take exactly as many frames as the break.
2. I never hear a clip more often than its limit, even if I connect twice or the broker crashes.
3. A clip counts as played only if all its frames were sent to me.
4. I only hear clips that are meant for my region.
5. I never hear two clips in a row that mustn't be adjacent.
6. My audio starts at a clean entry point.
7. Only the studio can publish, or change the clips.
