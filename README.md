# Live show with local breaks
This is a broker for live audio. A studio publishes a show to it over TCP, and it copies the show to every listener. When the studio calls a break, each listener hears its own choice of stored clips, such as announcements or adverts. The choice depends on the listener's region, and on how often it has heard each clip. Padding fills whatever is left, so everyone comes back to the show on the same frame.

These words are used throughout:
- A *frame* is a piece of audio. A show's frames are numbered, and all have the same size in bytes, so a codec with a variable rate has to pad them. A decoder can start at an *entry point*.
- Clips that share a group, such as two adverts for cars, are *rivals*, and never play side by side.
- An *order* is what a sponsor has bought. It puts a clip first until the clip has had the plays that were sold. A clip with no order is a *house clip*.
- A *lineup* is one listener's clips for a break. If the studio extends the break, the added frames get another.
- A *hold* is a play that's set aside on disk before its clip starts. It's counted as a play if the clip finishes, and is given back if the clip is cut off.

## Run a show
The broker doesn't look inside the audio, so you can try it with frames that are three bytes of text. Paste this into bash, in this folder:

    stet build
    DATA=$(mktemp -d) STUDIO_TOKENS=host:change-this-secret tmp/main --listen 127.0.0.1:9000 &
    sleep 1

    # Ann listens from the UK on connection 3, and the studio signs in on connection 4.
    exec 3<>/dev/tcp/127.0.0.1/9000 4<>/dev/tcp/127.0.0.1/9000
    printf 'LISTEN ann uk\n' >&3; head -1 <&3
    printf 'STUDIO change-this-secret\n' >&4

    # Store a clip of three frames and a clip of two, and order 100 plays of the second.
    printf 'CLIP promo 3 3 9 * -\np1\np2\np3\n' >&4
    printf 'CLIP tea 2 3 9 uk drinks\nt1\nt2\n' >&4
    printf 'ORDER tea 100 1 1\n' >&4

    # Go on the air, with ".." as the padding. Frames 2 to 4 are a break.
    printf 'START 3\n..\nENTRY 1\ns1\n' >&4
    printf 'BREAK 3\nFRAME 2\ns2\nFRAME 3\ns3\nFRAME 4\ns4\n' >&4
    printf 'ENTRY 5\ns5\nEND\n' >&4
    sed '/^END/q' <&3

    # Ask how the order is doing, and stop the broker.
    sleep 1; printf 'ORDERS\n' >&4; grep -m 1 '^tea' <&4
    exec 3>&- 4>&-; kill $!; wait $!

Ann is sent this:

    ENTRY 1 3
    s1
    CLIP 2 3 tea 1/2
    t1
    CLIP 3 3 tea 2/2
    t2
    PAD 4 3
    ..
    ENTRY 5 3
    s5
    END

The studio went on sending frames in the break, and the broker replaced each of them. The promo would have filled the break exactly, but the tea's order came first. `ORDERS` then lists `tea 100 1 1 1 0`, which is the order followed by its one play and no holds.

For a real show, set `DATA` to a folder that will keep the clips, orders and plays, or leave it out to use ./data. `STUDIO_TOKENS` is a list of `name:token` pairs, with commas between them. `--max-listeners N` limits the audience. Stop the broker with Ctrl-C or SIGTERM.

## Before you rely on it
- **Listeners don't sign in.** A listener is whoever gives a name, and it states its own region. So made-up names can use up an order, and anyone can use up someone else's limits.
- **A crash leaves its holds for good.** They count against each listener's limit and each order's total, but never as plays. No command releases them, so the studio has to raise the total or the limit. SIGHUP, as from a closed terminal, does the same. So does stopping the broker while its disk is failing, and it still exits with 0.
- **A play means that the clip was sent,** which is that the operating system accepted its bytes. Listeners don't acknowledge what they've heard.
- **An older build can't open the data once this one has changed a clip.** That's any build from before commit 347bfdf, so copy the folder first if you may have to go back to one.
- **Nothing is encrypted,** so a studio on another machine should use a tunnel.

## What's proved, and what's tested
`stet prove --thorough` checks the proofs, and `stet test --thorough --scripts` runs the tests.

### Proved
- **The clips fit.** A lineup is no longer than its break, has the show's frame size, has no clip twice, and never puts rivals side by side (lineup.stet).
- **Nobody drifts.** A listener gets no audio before an entry point. From there until the show ends or it skips ahead, each of the studio's frames that reaches it becomes exactly one frame, with the same number. In a break, its clips come first, in order, and the rest is padding (player.stet, show.stet, audience.stet).
- **Clips stay in their regions.** A listener's breaks are planned for the name and the region that it gave, and it's sent no frame of a clip that's only for other regions (main.stet, audience.stet).
- **Nobody hears a clip more often than its limit.** This is proved in parts. No frame of a clip is sent until a hold for it has been saved in that listener's name, and each whole play takes a hold of its own. A hold stays until it's counted or given back. A listener's plays and holds are never raised above the limit, and no play is forgotten (audience.stet, bookkeeper.stet, state.stet).
- **Only whole clips count.** A clip's last frame only comes right after all its others, in order. The clip is counted just once, for that listener, and only after that frame has been sent. Nothing else adds a play (player.stet, audience.stet, state.stet).
- **An order keeps to its total.** An ordered clip's count of plays and holds is never raised above the total. Each hold adds one to that count, and playing the clip doesn't lower it (state.stet).
- **An order keeps to its plays for a show.** Each hold is first counted for its listener and its show, and is refused once that count has reached the order's `per_show`. During the show, the count only goes down when a hold is given back (audience.stet, bookkeeper.stet, show_tallies.stet).
- **A break grows by exactly what's added.** An extension is refused if, and only if, there's no break or it would have over 100,000 frames, and then nothing changes. Added frames get their lineup once the frames before them are over, together with any others that were added by then (show.stet).
- **An extended break has no repeats or rivals.** A connection gets no clip that it has already finished in that break, and no rival of the last one that it finished (player.stet).
- **Sparing a repeat adds no padding.** When the planner tries again with clips that have been heard less, it never ends up with a lineup that's less full (planner.stet).
- **Saving twice does no harm.** If the very same holds, counts and returns are saved twice in a row, as after a disk error, the second save changes nothing (state.stet).
- **The bytes are right.** Each `ENTRY`, `FRAME`, `CLIP`, `PAD` and `END` is laid out as in the protocol below, and a clip's frame has that part of the clip's audio (protocol.stet).
- **Only the studio publishes.** Going on the air, adding frames and changing clips or orders all need a token that was accepted (main.stet).

The proofs take the server library's word for its store and its connections. They assume that two holds never draw the same 62-bit id, and they don't cover work that's canceled, as in a shutdown.

The broker also checks on every call that a lineup is as full as the one that the planner chose, and has all the ordered clips that it took (draft.stet). The store checks each change for the limits, the orders' totals and forgotten plays (state.stet).

### Only tested
The proved rules depend on these four things, which are only tested:
- Clients' lines are read correctly, the studio's commands and cues are carried out as it gave them, and the padding is the frame that came with `START`.
- Each of the studio's frames reaches each listener that keeps up, and is sent to it once. So it's only tested that a counted clip's earlier frames were really sent.
- A hold isn't given back while its clip is still to play. The limits and the orders both need that.
- Every hold, count and return is saved, in order. That includes a save that's tried again with more in it, or after a clip has changed.

So is everything else:
- **A break gets the best clips, or any at all.** The planner is compared with slow models on drawn catalogs, for which ordered clips it takes, how full the lineup is and how often its clips have been heard (planner.tests, priority.tests, added_frames.tests).
- **Orders are delivered.** All of an order's last plays go out, and each show is counted by itself. An order's count is right when it's made or replaced, even with holds from before there were orders.
- **The whole broker keeps the rules.** Drawn runs change clips and orders, extend and cut breaks, give one name two connections, and stop, crash or cut the power between steps. A judge checks every frame and count, and refuses needless padding or repeats and a missing ordered clip (scenes/drawn_runs.tests). With faults in the middle of a step, only the limits, the orders and the counts are checked (scenes/faults.tests).
- **Slow planning doesn't cost a listener its clips,** with 1,000 listeners (test/planning.stet) or a busy processor (slow/busy.stet). Sharing a name doesn't hold up a break (test/one_name.stet).
- **A slow listener starts again at an entry point,** and is told if its show has ended (scenes/slow_listeners.tests).
- **A full broker gets through a pause from the studio** (test/pause.stet), and removed clips give their room back (test/room.stet). The sizes that it allows for were measured.
- **A show ends after 15 seconds of silence,** and no sooner, even if the studio's link is dead (test/dead_link.py).
- **Shutdowns and the largest sizes work** (test/run.stet).

## The protocol
A message is a line of words, and some are followed directly by raw audio. A name is up to 64 of `a-z`, `0-9`, `_` and `-`, and doesn't begin with `-`.

### A listener
It sends `LISTEN name region`, gets `OK`, and then only reads. It stays connected from one show to the next.

| It's sent | Meaning |
|-|-|
| `ENTRY number size` + audio | A frame of the show that a decoder can start at. A listener's first frame is always one of these. |
| `FRAME number size` + audio | Any other frame of the show |
| `CLIP number size name 2/50` + audio | A frame of a clip, here the second of 50 |
| `PAD number size` + audio | A frame of padding |
| `SKIP` | It fell about 1,000 frames behind, on top of what the network had buffered, and goes on from the next entry point. If it missed the end of a show, `END` comes next. |
| `END` | The show is over. |

### The studio
It sends `STUDIO token`, and gets `OK`. Every command but a frame gets `OK …` or `ERR word`. To change clips or orders, or count plays, during a show, use a second connection.

| Off the air | Meaning |
|-|-|
| `CLIP name frames size limit regions groups` + audio | Stores or replaces a clip of `frames` frames, each of `size` bytes. One listener may hear it `limit` times. `regions` is like `uk,ie`, or `*` for all. `groups` is like `cars,loud`, or `-` for none. |
| `REMOVE name` | Removes a clip. |
| `CLIPS` | Replies `OK n`, and a line for each clip. |
| `ORDER clip total per_show rank` | Makes or replaces a clip's order (below). `total` is 0 to 1,000,000,000, `per_show` 1 to 1,000,000,000, and `rank` 1 to 9. |
| `CANCEL clip` | Deletes a clip's order. |
| `ORDERS` | Replies `OK n`, and a line for each order, by name: `clip total per_show rank played held`. The last two are for all listeners together. |
| `PLAYS clip` | Replies `OK played`, for all listeners together. |
| `PLAYS clip listener` | Replies `OK played held`, for that listener. |
| `START size` + one frame of padding | Goes on the air, with frames of `size` bytes. Only clips with that size will play. |

| On the air | Meaning |
|-|-|
| `ENTRY number` + audio, `FRAME number` + audio | The next frame. Numbers start anywhere, and go up by one. |
| `BREAK frames` | The next `frames` frames are a break. Listeners won't hear them, so the frame after them should be an `ENTRY`. |
| `EXTEND frames` | Adds `frames` frames to the end of the break (below). |
| `RESUME` | Ends the break now, with all that was added. |
| `END` | Ends the show, as closing the connection does. |

### Errors
| `ERR` | Meaning |
|-|-|
| `missing`, `full` | There's no such clip or order, or no room for another. |
| `not_saved`, `maybe_saved` | The disk failed. It's safe to try again. |
| `on_air` | Another show is on the air. |
| `too_soon` | A break has to come right after a frame of the show. This one is ignored. |
| `no_break`, `too_long` | There's no break to extend, or it would have over 100,000 frames in all. Nothing is changed. |
| `syntax`, `too_large`, `out_of_order`, `denied`, `try_later`, `busy`, `idle`, `stopping` | These also close the connection. |

A frame is at most 16 KiB, a clip or a break 100,000 frames, and a clip 16 MiB. There may be 1,000 clips, each with up to 32 regions and 32 groups, and 1,000 orders.

### Orders
An order goes by the clip's name, so it may come before the clip, and stays when that's replaced or removed. A change applies to breaks and added frames that start after its `OK`, and clips that are already held still play.

- An ordered clip is only given out while its plays and holds, for everyone together, are below `total`. That includes those from before the order, and holds that a crash left. If more listeners would get it than it has plays left, all those plays go out, and each of the others gets the lineup that it would have without that clip. It then doesn't play at all until the total is raised, a play is given back or the order is canceled.
- A listener gets it at most `per_show` times in one show, on all its connections together. Holds count, as do plays earlier in that show from before the order. A clip that's cut off doesn't. Each `START` begins afresh.
- The clip's own limit, regions, groups and frame size still apply.

### Extending a break
`EXTEND` may come at any time after a `BREAK`, even after the break's last frame, until the show's next frame or `RESUME`. What was already planned plays out, with its padding, and the added frames follow. Each listener gets a new lineup for them as the first one comes, from the clips and orders as they are then. Several `EXTEND`s before that frame add up.

That lineup is chosen as a break's is, with two more rules. It has no clip that the connection has already had in this break. And its first clip can't share a group with the last of those, even if padding came between them.

### How a break's clips are chosen
Ordered clips come first. The planner goes through those that the listener may hear: lowest rank first, then least heard, then by name. Each is taken if some lineup could have it along with those already taken, with other clips between rivals where needed. So an order may cost padding.

Among the lineups that have all the taken clips, a listener gets the fullest, and then one whose most-heard house clip it has heard the fewest times. Holds count as heard, and a tie that remains may go either way. In a large catalog, the search has limits (below).

## Limits
### Delay
These are measurements on one core, and not bounds. With 320-byte frames every 20 ms, 1,000 listeners stayed within about 50 ms of the studio, and 5,000 within a second. Everyone is planned for as a break starts, and again as added frames do, so 1,000 listeners then wait this long before they catch up:

| The clips | Delay |
|-|-|
| Twelve, for a break of 6,000 frames (slow/delay.stet) | 40 to 80 ms |
| 50 whose orders all run out in the break | About 30 ms |
| 1,000 in a few groups, for 6,000 frames | About 0.1 s |
| 300 in one group each, for 9,000 frames that can't be filled exactly | Up to 0.3 s |
| 300 in two groups, for 9,000 added frames, with many rivals of the last clip | Up to 1 s |
| 1,000 with up to 32 groups each, of which no thirteen fit | Up to 0.7 s, or 1.7 s with orders |
| 400 short ones, of which about 310 fit in the longest break | 1 s |
| 1,000 short ones that nearly all fit in the longest break | Just over 2 s, and about 70% of the listeners get only padding (50 to 80% in different runs) |

The last two need about 220 MB, and 20 MB more to remember 310 played clips each. With less, more listeners get only padding. Planning can take five times as long for a listener whose clips have been heard hundreds of different numbers of times.

If no thirteen clips fit, slow planning, a busy processor or a huge audience only makes a break late: 14,000 listeners waited up to 14 seconds. But a listener that falls about 1,000 frames behind gets `SKIP`, whatever the cause.

With any order, 5,000 connections that shared one name started a break in a second or two. With none, they may each be planned four times, which took up to five seconds, but others don't wait for that.

### The search
The planner's choice of ordered clips, fullness and repeats are all exact if any of these is true of the clips that a listener may hear:
- None share a group.
- There are at most six.
- Each is in one group or none, there are at most 300, no thirteen of them fit together, and the break has at most 9,000 frames.

The choice of ordered clips is also exact whenever no clip is in two groups. Fullness is also exact if one group has every clip that's in any group, for up to 300 such clips, five others and 9,000 frames. All that holds for any audience, and for added frames too, though in the last case the clip before them has to be in that group or in none.

Beyond that, it may pass over an ordered clip, pad frames that it could have filled, or repeat a clip that it could have spared:
- With groups that overlap, an ordered clip is only taken if a lineup is found for it within 20,000 tries. A break's ordered clips share 60,000 tries, and about 100,000 steps of quicker methods. After those, a clip is only taken if it can go straight on the end.
- To fill the rest, it makes a few guesses, then works out the fullest choice that keeps each clip apart from its largest group, and then has 20,000 tries. In a large catalog or a long break, that choice may be made from only a handful of each group's least-heard clips.
- To spare a repeat, it retries up to ten times, with 2,000 tries in all. It doesn't retry if even one guess is slow, as with 1,000 clips and over 12,000 frames, 64 clips and the longest break, or a lineup of 450 clips. It still starts from the least-heard clips.

### Memory
`STET_MEMORY` sets the broker's limit, which is otherwise the container's or the machine's. The broker always keeps room for the late frames after a pause from the studio, which is 16 MB and about 40 KB for each listener. Clips have to leave that room for a full audience. A spot here is 1,500 frames of 320 bytes.

| `STET_MEMORY` | Listeners, before `ERR busy` | Spots beside them, before `ERR full` |
|-|-|-|
| 64M | 496 | 20 |
| 128M | 1,008 | About 95 |
| 256M | 2,032 | About 220 |
| 512M | 4,080 | About 475 |

With 256M, a smaller `--max-listeners` allows up to 287 spots, and only three clips of 16 MiB fit. Saved data that's more than the table allows still opens, but fewer listeners get in: about 1,400 beside 287 spots. With frames of several KB, a full broker may pad some of a full audience's breaks.

A clip's room comes back within five seconds of its removal or replacement, or of the end of any break that's still playing it. An upload that's refused in that time can be tried again.

A listener's name is never forgotten. With eight plays, it takes about 250 to 600 bytes, and 150 more for each show that gave it a clip, until the first break that's 1,000 frames after that show's end. With 150,000 names, making an order when there are none holds up a show for about 15 ms.

Once memory runs out, every break is padding and a new clip gets `ERR full`, until the broker is given more. The show goes on, but there may only be room for about a fifth of a full audience.

## The code
- **A frame** goes from studio.stet through show.stet to feed.stet. Each listener's audience.stet reads it there, and player.stet decides what to send.
- **A break** has one or more *stretches*: its first frames, and any that were added. For each stretch, bookkeeper.stet gets a lineup from plans.stet, and saves its holds through backlog.stet. disk_clock.stet says how long that may take, and tally.stet explains why plays are held.
- **A plan** starts from the clips that offers.stet says the listener may have. planner.stet takes the ordered ones first (priority.stet), and tries out drafts (draft.stet) with the help of rivalry.stet and packing.stet.
- **The saved data** is in state.stet. show_tallies.stet counts each show's plays, and memory.stet decides what there's room for.
- **The tests** in src/scenes/ run the whole broker on a simulated network, disk and clock. The scripts in test/ and slow/ run the built program, and those in Stet start it through test/rig.stet.

NOTES.md has the rules that must always hold, and the finer points that this page leaves out.
