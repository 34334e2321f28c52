# Reviews

## 2027-01-09, at b68c312
I read all of the broker's code, and ran the built program over real sockets.

### Bugs, worst first
**1. On a busy processor, most listeners get only padding, though no thirteen clips fit.**
- Input: for i from 0 to 999, store the clip `c<i>` with 700 + 2i frames of one byte, a limit of 9 and every region. Its groups are `a,b`, `b,c` or `a,c`, by i mod 3. Send `ORDER c<i> 1000000000 9 1` for the first 500. Connect 1,000 listeners with different names, and send `START 1` and `ENTRY 0`. Pin the broker and two busy loops to one core, with `taskset`. Send `BREAK 8999`, and then a frame every 20 ms.
- The right answer: everyone gets `c0`, late. README.md says that if no thirteen clips fit, "slow planning or a slow processor only makes a break late, and never turns it into padding". So does rule 10 in NOTES.md.
- What it did: in two runs of three, about 590 listeners got padding from the break's first frame, so their sponsor's clip was lost. The log said "plays were saved late". With three busy loops it was about 690, also in two runs of three. With nothing pinned and twelve busy loops on four cores, it was 661. On an idle machine everyone got `c0`, after 1.6 s. Runs with no orders, or with 100 or 300 clips, were only late, even with seven busy loops on the core.

**2. Removed and replaced clips keep their memory, so a broker with no clips answers `ERR full`.**
- Input: start with `STET_MEMORY=256M` and no data. For i from 0 to 4, send `CLIP e<i> 1024 16384 9 * -` with its 16 MiB, and then `REMOVE e<i>`. `CLIPS` now gives `OK 0`. Store one more such clip.
- The right answer: `OK`. NOTES.md says that such a clip needs a limit of about 170 MB, and that a removed clip's memory only waits for a compaction that it's in. The log showed no compaction.
- What it did: `ERR full`, and the same every 30 s for two minutes. After a restart it gave `OK`.
- Replacing one clip does it too. With 256M, the sixth upload of one 16 MiB clip is refused. Removing the clip and waiting didn't help, and it was only taken again after 58 uploads of a one-byte clip. With 64M, only 20 of 40 uploads of one 30-second clip (1,500 frames of 320 bytes) were taken. With no `STET_MEMORY`, 64 uploads of one 16 MiB clip left the broker holding 1,081 MB, where it leveled off.

**3. With very short frames, slow planning makes everyone miss the whole break.** This is minor, since it needs both a slow catalog and unusual frames.
- Input: 1,000 clips with even lengths from 694 to 2,080 frames, each in 32 consecutive groups out of a ring of 40, and orders for 500 of them. Connect 1,000 listeners that keep reading, on an idle machine. Send `ENTRY 0`, `BREAK 8999`, and then a frame every millisecond.
- The right answer: everyone gets a clip, late, by rule 10 in NOTES.md, which has no exception for short frames. They do at 20 ms, and they do at 1 ms with twelve clips.
- What it did: in three runs of three, all 1,000 got `SKIP`, and no frame of the break.

### For the owner to decide
README.md or NOTES.md names each of these gaps. I tried them, and each could hurt someone.
- **A stranger can spend a sponsor's order.** Listeners don't sign in. Made-up names used up all of an order for 500 plays, with one play each, and `ORDERS` reported them as played. Giving someone else's name spends that person's limits too.
- **A stranger can stop all clips, or keep listeners out.** With 64M, about 120,000 made-up names, in under three minutes of back-to-back breaks, left the next break all padding and a new clip refused. A restart freed enough memory to play clips again, but names can't be deleted. One client can also take every seat, and then others get `ERR busy`.
- **A crash can use up an order with nothing delivered.** 300 listeners were one frame into a clip with an order for 300, when the broker got SIGHUP, as from a closed terminal. After the restart, `ORDERS` gave `ad 300 1 1 0 300`. No command releases those holds, so the studio has to raise the total. SIGKILL leaves holds too. SIGTERM and Ctrl-C gave them all back.
- **A clip can count though nobody read it.** A listener that never read its audio was counted for a whole ten-second clip, which fitted in the network's buffers.
- **A studio that reconnects starts a new show,** so `per_show` starts again. A listener with a `per_show` of 1 heard the clip before and after a dropped studio connection.
- **Long lineups can cost listeners all their clips.** With 1,000 clips of about 100 frames and the longest break, 748 of 1,000 listeners got only padding. README.md measured 40 to 60%.

### What I tried that held
- About 490,000 lineups, for breaks and added frames, as clips and orders changed. All kept the rules on rivals, regions, repeats and limits. Those from catalogs of up to eleven clips also matched a model of my own that tries every lineup.
- The ticket's cases, README.md's example, odd lines, wrong tokens, and the largest frame number.
- 200 connections sharing 60 names through cut and extended breaks, as orders ran out. No limit was passed, and every count matched what was received.
- 10,000 listeners at one break, an `EXTEND` at every frame for 1,000, and 250 uploads of 16 MiB during a show, followed by a kill and a restart.
- Shutdowns as 3,000 listeners start a break, a second broker on the same data, saved files cut short, and half-open connections at a full broker.

## 2027-01-09, a second review, at 53f76c8
I read all of the broker's code, and ran the built program where the review above didn't: failing disks, uneven and dead studio links, thousands of connections with one name, and large catalogs. The code hasn't changed, and I didn't repeat its three bugs.

### Bugs, worst first
**1. With a full catalog, a short pause in the studio's link ends the show and drops a third of the audience.**
- Input: start with `STET_MEMORY=256M`. Store 30-second clips (1,500 frames of 320 bytes) until `ERR full`, which takes 287. Connect 2,000 listeners that have different names and keep reading. Send `START 320`, and a frame every 20 ms. After 100 frames, send nothing for three seconds, and then send the 150 late frames together, as TCP does after a hiccup. No break is needed.
- The right answer: everyone gets the late frames, and the show goes on. The broker accepted all these clips and listeners, and NOTES.md allows the studio 15 seconds of silence. README.md says that when memory runs out, breaks are padded and "the show itself goes on".
- What it did: it reset the studio's connection, which ended the show for everyone, and disconnected 660 to 700 listeners. That was in eight runs of eight, with pauses of two to five seconds. The log said "task stopped: Memory". Sometimes `END` came seconds late, and a new `START` got `ERR on_air` meanwhile.
- It also ended the show with 250 clips, and with 512M, 640 clips and 4,000 listeners. It was fine with 200 clips, with 1,000 listeners, or with a pause of one second.

**2. Thousands of connections with one name freeze the broker for about 20 seconds as a break starts, and other listeners lose the break.** A stranger can do this with no token, and so could a player that has a default name.
- Input: store eight clips, each as `CLIP c<i> 750 320 10000 * -`. Make any order, even `ORDER other 100 1 1` for a clip that doesn't exist. Connect 5,000 listeners as `LISTEN guest uk`, and then `ann`. Send `START 320`, a frame every 20 ms, and `BREAK 6000` after the tenth.
- The right answer: everyone gets `c0`, about a second late, as they do with 5,000 different names or with no order. No limit is reached. Only eight clips fit, so README.md also says that slow planning "never turns it into padding".
- What it did: Ann was sent nothing for 19 to 23 s. In one run, 2,500 listeners and Ann then got `SKIP`, and none of the break. In another, 1,604 listeners and Ann got only padding, and 271 got `SKIP`. The machine was idle.
- With 40-byte frames and a limit of 1,000,000, she waited 27 s, or 7 s with 3,000 connections. It needs clips with high limits, or many clips. She waited 4.5 s with a limit of 1,000, 0.3 s with a limit of 100, and 7 s with 300 clips and a limit of 100.

**3. If the studio's link dies just after a cue, it's kept off the air for 42 seconds, and not 15.** This is minor, since the link has to die before the cue's `OK` gets through.
- Input: go on the air and send some frames. Drop every packet that comes to the studio's socket (I used `SO_ATTACH_FILTER`), send `BREAK 500`, and then send nothing. Keep trying `START` on a second connection.
- The right answer: `OK` after 15 s. NOTES.md says that a show "ends if the studio is silent for 15 seconds". It does if the last thing sent was a frame.
- What it did: `ERR on_air` for 41.8 s, in four runs of four, with `BREAK`, `EXTEND` or `RESUME` as the cue.

### For the owner to decide
README.md or NOTES.md names each of these, or its cause. I tried them, and each could hurt someone.
- **A full catalog can pad a large audience's breaks.** With bug 1's clips and listeners, and no pause, 618 of the 2,000 got only padding in a break of 1,500 frames. With 250 clips, nobody did. `ERR full` comes too late to warn the studio.
- **Stopping the broker while its disk is failing loses plays, and it still exits with 0.** 100 listeners heard the whole of a clip that had an order for 100. After SIGTERM and a restart, `ORDERS` gave `ad 100 1 1 0 100`, so the order is used up with nothing to bill. NOTES.md only mentions this for a crash.
- **A clip that's cut at its last frame plays for free, without limit.** With a limit of 1 and an order for one play, a listener got 49 of its 50 frames in five breaks running, and `ORDERS` showed no plays. A studio that often resumes a moment early would do this.
- **Coming back from a break needn't be clean.** After `RESUME`, listeners got a `FRAME` that no decoder could start at, and the studio got no warning.
- **With no orders, a name's fifth connection gets padding.** Of eight connections with one name, four got only padding, though four of the eight clips were still free.

### What I tried that held
- About 29,000 lineups from catalogs of 12 to 300 clips in one group or none, with orders, added frames, replaced clips and other regions' overlapping groups. All matched a model of my own on the ordered clips, fullness and repeats.
- Writes and syncs that failed with `EIO` or `ENOSPC`, or took up to 2.5 s, while 40 connections shared 20 names. After a kill and a restart, every count matched what was received, and no hold was left. These faults were injected with `strace`, so I didn't try a disk that's really full.
- The data folder removed or swapped, and its log replaced, during a show. Later breaks were padded, and changes got `ERR not_saved`.
- Replacing clips as fast as 100 MB a second, in catalogs of up to 1.6 GB, while 1,000 listeners had a break every 0.8 s. Nobody was padded, and the listener that I timed was at most 0.3 s late.
- Restarting under the same memory limit with a full catalog. With memory full of names, orders could still be changed, and a show with 16 KiB frames went on.
- A studio that went silent partway through a line or a frame, a broker paused for 18 s, and a studio signing in while 300 listeners kept retrying a full broker.
