# Live show with local breaks
A live audio broker. A studio publishes a show over TCP, and the broker copies it to every listener. In a break, each listener gets its own stored clips, chosen by its region, by how often it has heard them and by which mustn't be adjacent. Padding fills what's left. A sponsor's clip can have an order, which puts it first until it has had the plays that were sold.

The studio goes on sending frames during a break, and the broker replaces each with one frame of a clip or of padding. So every listener comes back to the show on the same frame.

## Run it
    stet build
    STUDIO_TOKENS=host:change-this-secret tmp/main --listen 127.0.0.1:9000

`STUDIO_TOKENS` is a list of `name:token` pairs, with commas between them. Clips, orders and plays are saved in the folder that `DATA` names, or in ./data. `--max-listeners N` limits the audience. Nothing is encrypted, so a studio on another machine should use a tunnel.

Audio is opaque to the broker, so you can try it in bash with frames that are three bytes of text:

    exec 3<>/dev/tcp/127.0.0.1/9000 4<>/dev/tcp/127.0.0.1/9000
    printf 'LISTEN ann uk\n' >&3; head -1 <&3
    printf 'STUDIO change-this-secret\nCLIP tea 2 3 1 uk drinks\nt1\nt2\n' >&4
    printf 'START 3\n..\nENTRY 1\ns1\nBREAK 3\n' >&4
    printf 'FRAME 2\ns2\nFRAME 3\ns3\nFRAME 4\ns4\nENTRY 5\ns5\nEND\n' >&4
    sed '/^END/q' <&3

Ann gets `s1`, the clip's `t1` and `t2`, the padding `..`, and `s5`. If you paste it again, she gets only padding in the break, because the clip's limit is 1.

## The protocol
A message is a line of words, and some are followed directly by raw audio. A name is up to 64 of `a-z`, `0-9`, `_` and `-`, and doesn't begin with `-`.

### A listener
It sends `LISTEN name region`, gets `OK`, and then only reads. It stays connected from one show to the next.

| It's sent | Meaning |
|-|-|
| `ENTRY number size` + audio | A frame of the show that a decoder can start at. A listener's first frame is always one of these. |
| `FRAME number size` + audio | Any other frame of the show |
| `CLIP number size name 2/50` + audio | A frame of a clip, here the second of 50 |
| `PAD number size` + audio | A frame of padding |
| `SKIP` | It fell about 1,000 frames behind, on top of what the network had buffered, and goes on from the next entry point. If it missed the end of a show, `END` comes next. |
| `END` | The show is over. |

### The studio
It sends `STUDIO token`, and gets `OK`. Every command but a frame gets `OK …` or `ERR word`. To change clips or orders, or count plays, during a show, use a second connection.

| Off the air | Meaning |
|-|-|
| `CLIP name frames size limit regions groups` + audio | Stores or replaces a clip of `frames` frames, each of `size` bytes. One listener may hear it `limit` times. `regions` is like `uk,ie`, or `*` for all. `groups` is like `cars,loud`, or `-` for none. Clips that share a group are never adjacent. |
| `REMOVE name` | Removes a clip. |
| `CLIPS` | Replies `OK n`, and a line for each clip. |
| `ORDER clip total per_show rank` | Makes or replaces a clip's order (below). `total` is 0 to 1,000,000,000, `per_show` 1 to 1,000,000,000, and `rank` 1 to 9. |
| `CANCEL clip` | Deletes a clip's order. |
| `ORDERS` | Replies `OK n`, and a line for each order, by name: `clip total per_show rank played held`. The last two are for all listeners together. |
| `PLAYS clip` | Replies `OK played`, for all listeners together. |
| `PLAYS clip listener` | Replies `OK played held`. Held plays are in a break now, or were never confirmed (NOTES.md). |
| `START size` + one frame of padding | Goes on the air, with frames of `size` bytes. Only clips with that size will play. |

| On the air | Meaning |
|-|-|
| `ENTRY number` + audio, `FRAME number` + audio | The next frame. Numbers start anywhere, and go up by one. |
| `BREAK frames` | The next `frames` frames are a break. Listeners won't hear them, so the frame after them should be an `ENTRY`. |
| `EXTEND frames` | Adds `frames` frames to the end of the break (below). |
| `RESUME` | Ends the break now, with all that was added. |
| `END` | Ends the show, as closing the connection does. |

### Errors
| `ERR` | Meaning |
|-|-|
| `missing`, `full` | There's no such clip or order, or no room for another. |
| `not_saved`, `maybe_saved` | The disk failed. It's safe to try again. |
| `on_air` | Another show is on the air. |
| `too_soon` | A break has to come right after a frame of the show. This one is ignored. |
| `no_break`, `too_long` | There's no break to extend, or it would have over 100,000 frames in all. Nothing is changed. |
| `syntax`, `too_large`, `out_of_order`, `denied`, `try_later`, `busy`, `idle`, `stopping` | These also close the connection. |

A frame is at most 16 KiB, a clip or a break 100,000 frames, and a clip 16 MiB. There may be 1,000 clips, each with up to 32 regions and 32 groups, and 1,000 orders.

## Extending a break
`EXTEND` may come at any time after a `BREAK`, even after the break's last frame, until the show's next frame or `RESUME`. What was already planned plays out, with its padding, and the added frames follow. Each listener gets a new lineup for them as the first one comes, from the clips and orders as they are then. Several `EXTEND`s before that frame add up.

That lineup is chosen as a break's is, with two more rules. It has no clip that the connection has already had in this break. And its first clip can't share a group with the last of those, even if padding came between them.

## Orders
An order goes by the clip's name, so it may come before the clip, and stays when that's replaced or removed. A change applies to breaks and added frames that start after its `OK`, and clips that are already held still play. A clip with no order is a house clip.

- **The total.** An ordered clip is only given out while its plays and holds, for everyone together, are below `total`. That includes those from before the order, and holds that a crash left. If more listeners would get it than it has plays left, all those plays go out, and each of the others gets the lineup that it would have without that clip. It then doesn't play at all until the total is raised, a play is given back or the order is canceled.
- **Each show.** A listener gets it at most `per_show` times in one show, on all its connections together. Holds count, as do plays earlier in that show from before the order. A clip that's cut off doesn't. Each `START` begins afresh.
- The clip's own limit, regions, groups and frame size still apply.

## How far listeners fall behind
On one core, with 320-byte frames every 20 ms, 1,000 listeners stayed within about 50 ms of the studio, and 5,000 within a second. The start of a break can take longer, since every listener is planned for then, and they catch up afterward. These figures are for 1,000 listeners, a break of 6,000 frames, and twelve clips of about 750, 1,500 or 3,000 frames:

| The clips | Delay as the break starts |
|-|-|
| No groups, or two groups and exactly those lengths | Up to about 40 ms |
| Each in one of two groups, and up to 40 frames off | Up to about 80 ms |
| The same, but each of the two groups is replaced by 32 | Up to about 60 ms |

Larger catalogs cost more. These are also for 1,000 listeners, but with frames of one byte:

| The clips | Delay as the break starts |
|-|-|
| 1,000 such clips in a few groups | About 0.1 s |
| 300 clips in one group each, and a break of 9,000 frames that can't be filled exactly | Up to 0.3 s |
| 1,000 clips with up to 32 groups each, of which no thirteen fit, in any break | Up to 0.7 s |
| The same, with orders for up to all of them | Up to 1.7 s |
| 50 clips whose orders all run out in the break | About 30 ms |
| 400 short clips, of which about 310 fit in the longest break | 1 s |
| 1,000 short clips that nearly all fit in the longest break | Just over 2 s, and 40 to 60% of the listeners get only padding |

The last two need about 220 MB, and with less, more listeners get only padding. Remembering which clips have played, in case the break is extended, takes about 20 MB more for 310 clips each. For one listener, the last takes about 10 ms, even with 32 groups on each clip.

Listeners that share a name take about as long as those that don't. With any order, 5,000 connections with one name started a break in about a second, or two with 300 ordered clips. With no orders, they may each be planned four times, which took up to five seconds, but others don't wait for that.

Each time that added frames start, everyone is planned for again, with a delay like that of a new break. So a few long extensions cost less than many short ones. Planning is slower if many clips are rivals of the last one: 300 clips in two groups then took up to 1 s, for 9,000 added frames.

These are measurements and not bounds. Planning is slowest when rivals keep the clips from filling the break. It can take up to five times as long for a listener whose clips have been heard hundreds of different numbers of times. If no thirteen clips fit, slow planning or a busy processor only makes a break late, and never turns it into padding. The one exception is that a listener that falls about 1,000 frames behind gets `SKIP`, even if planning was the cause. An audience that's too much for the core is late too: 14,000 listeners waited up to 14 seconds. slow/delay.stet repeats the first table, test/planning.stet tries large catalogs, and slow/busy.stet a busy processor.

## How a break's clips are chosen
Ordered clips come first. The planner goes through those that the listener may hear: lowest rank first, then least heard, then by name. Each is taken if some lineup could have it along with those already taken, with other clips between rivals where needed. So an order may cost padding.

Among the lineups that have all the taken clips, a listener gets the fullest, and then one whose most-heard house clip it has heard the fewest times. The choice of ordered clips, fullness and repeats are all exact if any of these is true of the clips that it may hear in the break:
- None share a group.
- There are at most six.
- Each is in one group or none, there are at most 300, no thirteen of them fit together, and the break has at most 9,000 frames.

The choice of ordered clips is also exact if no clip is in two groups, however many there are. Fullness is also exact if one group has every clip that's in any group, for up to 300 such clips, five others and a break of 9,000 frames. The search isn't cut short in any of these cases, however many listeners there are.

All that goes for added frames too, taken by themselves, whatever groups the last clip was in. The one exception is the case of one group that has every clip, where the last clip has to be in that group or in none.

Beyond that it's limited, so it may pass over an ordered clip that it could have taken, pad frames that it could have filled, or repeat a clip that it could have spared:
- With groups that overlap, an ordered clip is only taken once a lineup is found for it. The planner tries it at the end of the last one that it found, then with one clip before it, then rearranges them all, and then tries adding a clip to a lineup up to 20,000 times. A break's ordered clips share 60,000 such tries, and about 100,000 steps for the two ways before that. After those, a clip is only taken if it can go straight on the end.
- For the rest of the break, it makes a few guesses. If they leave a gap, it works out the fullest choice that keeps each group's clips apart, and then tries adding a clip to a lineup up to 20,000 times.
- That choice only takes account of each clip's largest group. With groups that overlap, some of its clips may have to be left out.
- With more clips, more that fit or a longer break, that choice may be made from just the least-heard clips of each group. In the longest break, that can be only a handful.
- It then retries up to ten times, each with only some of the clips that have been heard less than its lineup's most-heard one, and keeps a retry that's as full. Each makes its own guesses, and they share 2,000 more tries.
- It doesn't retry if even one guess is slow, as with 1,000 clips and a break of over 12,000 frames, 64 clips and the longest break, or a lineup of 450 clips. Its first lineup still starts from the least-heard clips.

## Memory
`STET_MEMORY` sets the broker's limit, which is otherwise the container's or the machine's. The broker always keeps room for the late frames after a pause from the studio: 16 MB for the latest frames, and about 40 KB for each listener. Clips have to leave that room for a full audience, so it doesn't matter which come first. A spot here is 1,500 frames of 320 bytes.

| `STET_MEMORY` | Listeners, before `ERR busy` | Spots beside them, before `ERR full` |
|-|-|-|
| 64M | 496 | 20 |
| 128M | 1,008 | About 95 |
| 256M | 2,032 | About 220 |
| 512M | 4,080 | About 475 |

A smaller `--max-listeners` leaves more for clips, up to 287 spots with 256M. Large clips also need room to be written out, so 256M takes three of 16 MiB. If the saved data is already more than the table allows, it still opens, and fewer listeners get in: about 1,400 beside 287 spots. With frames of several KB, a full broker may pad some of a full audience's breaks.

A clip's room comes back within five seconds of its removal or replacement, or of the end of any break that's still playing it. An upload that's refused in that time can be tried again.

### Names
A listener's name is never forgotten, and its plays are kept in memory. With eight plays each, a name took about 250 to 600 bytes: 400,000 names filled 96 MB in one test, and 170,000 in another. Each show also counts its own plays, for orders, which takes about 150 bytes more for each name that was given a clip: if they're all in one show, 200,000 fill the memory that 380,000 otherwise would. A show's counts are freed at the first break that's 1,000 frames after its end. An order that's made when there are none goes through all the tallies, which holds up a show for about 15 ms with 150,000 names. Once memory runs out, every break is padding and a new clip gets `ERR full`, until the broker is given more. The show itself goes on, but there may only be room for about a fifth of a full audience.

## What's proved, and what's tested
A *lineup* is one listener's clips for a break, or for added frames. Each clip gets a *hold*: a play that's set aside on disk before the clip starts. The hold is counted as a play if the clip finishes, and is given back if it's cut off.

Proved:
- **The clips fit.** A lineup is no longer than its break, has the show's frame size, has no clip twice, and never puts two of a group side by side (lineup.stet).
- **Extending.** An extension is refused if, and only if, there's no break to extend or it would have over 100,000 frames, and then nothing changes. Otherwise the break grows by exactly that many frames. They get their lineup once the frames before them are over, together with any others that were added by then (show.stet).
- **No repeats or rivals in an extended break.** However long a break gets, a connection gets no clip that it has already finished in it, and none that shares a group with the last one that it finished (player.stet).
- **No drift.** A listener gets no audio before an entry point. From there until the show ends or it skips ahead, each of the studio's frames that reaches it becomes exactly one frame, with the same number. In a break, its clips come first, in order, and the rest is padding (player.stet, show.stet, audience.stet).
- **Your own region.** A listener's breaks are planned for the name and the region that it gave, and it's sent no frame of a clip that's only for other regions (main.stet, audience.stet).
- **Nobody hears a clip more often than its limit.** This is proved in parts. No frame of a clip is sent until a hold for it has been saved in that listener's name, and each whole play takes a hold of its own (audience.stet, bookkeeper.stet). A hold stays until it's counted or given back. A listener's plays and holds are never raised above the limit, and no play is forgotten (state.stet).
- **An order's total.** An ordered clip's count of plays and holds is never raised above its total. Each hold adds one to that count, and playing the clip doesn't lower it (state.stet). That the count stays right when an order is made or replaced is only tested.
- **An order's plays for a show.** Each hold is first counted for its listener and its show, and is refused once that count has reached `per_show`. During the show, the count only goes down when a hold is given back (audience.stet, bookkeeper.stet, show_tallies.stet).
- **Only whole clips count.** A clip's last frame only comes right after all its others, in order (player.stet). The clip is only counted once that last frame has been sent, and then just once, for that listener (audience.stet). Nothing else adds a play (state.stet).
- **Saving twice does no harm.** If the very same holds, counts and returns are saved twice in a row, as after a disk error, the second save changes nothing (state.stet).
- **Sparing a repeat adds no padding.** When the planner tries again with clips that have been heard less, it never ends up with a lineup that's less full (planner.stet).
- **The bytes** of each `ENTRY`, `FRAME`, `CLIP`, `PAD` and `END` are laid out as in the table above, and a clip's frame has that part of the clip's audio (protocol.stet).
- **Only the studio publishes.** Going on the air, adding frames and changing clips or orders all need a token that was accepted (main.stet).

The proofs take the server library's word for its store and its connections. They also assume that two holds never draw the same 62-bit id, and they don't cover work that's canceled, as in a shutdown.

Checked on every call: that a listener's lineup is as full as the one that the planner chose, and has all the ordered clips that it took (draft.stet). The store also checks each change for the limits, the orders' totals and forgotten plays (state.stet).

Only tested:
- **That the proved parts are joined up.** The rules above also depend on these:
  - Clients' lines are read correctly, and the studio's commands and cues are carried out as it gave them. Padding is the frame that came with `START`.
  - Each of the studio's frames reaches each listener that keeps up, and is sent to it once. So it's only tested that a counted clip's earlier frames were really sent.
  - A hold isn't given back while its clip is still to play. The limits, the orders' totals and `per_show` all need that.
  - Every hold, count and return is saved, in order. That includes a save that's tried again with more in it, or after a clip has changed.
- That a break gets clips at all, and that the lineup is the fullest, and then the least heard. Drawn catalogs and tallies are compared with a model that tries every lineup, catalogs of up to 300 clips in one group each with a model that counts each group's clips, and large catalogs that are mostly one group with a model of fullness alone. So are added frames (priority.tests).
- That the right ordered clips are taken, and that the rest of the break is the fullest and least heard around them. Drawn catalogs are compared with models (priority.tests).
- That all of an order's last plays go out, that each show has its own id, and that holds in data from before there were orders are counted when the first order is made.
- That slow planning doesn't cost a listener its clips. 1,000 listeners with their own regions and histories are given drawn catalogs, with orders and without, and for added frames (test/planning.stet). A simulated broker is also held up as its break starts, and slow/busy.stet shares a real one's core.
- That a full broker gets through a pause from the studio, whether clips, listeners, long lineups or names have filled it (test/pause.stet), and that removed clips give their room back (test/room.stet). The sizes that it allows for were measured.
- That sharing a name doesn't hold up a break (test/one_name.stet).
- That a show ends after 15 seconds of silence and no sooner, even if the studio's link is dead (test/dead_link.py).
- The whole broker. Generated runs store, replace and remove clips and orders, start new shows, extend breaks and cut them short, give one name two connections, and shut down, crash and lose power between steps. A judge checks every frame and every count, and refuses needless padding, needless repeats and a missing ordered clip (judge.tests). Simulations add crashes and disk faults in the middle of a step, and there only the limits, the orders' limits and the counts are checked.
- Slow listeners. One that skips ahead starts again at an entry point, and is told if its show has ended.
- Shutdowns, and the largest sizes (test/run.stet).

"Sent" means that the operating system accepted the bytes. Listeners don't acknowledge what they've heard.

## The code
A frame goes from studio.stet through show.stet to feed.stet, and each listener's audience.stet takes it through player.stet. At a break, and again for frames that are added to it, bookkeeper.stet asks planner.stet for a lineup from catalog.stet's clips, and saves its holds through backlog.stet, which also times the disk. earlier.stet has what a listener has had so far in the break. show_tallies.stet counts each show's plays. The planner takes the ordered clips first (priority.stet), and tries out drafts (draft.stet), with the rivals from rivalry.stet and the sums from packing.stet and totals.stet. tally.stet explains why plays are held, and memory.stet decides what there's room for.
