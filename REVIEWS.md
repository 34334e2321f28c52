# Reviews

## 2027-01-09, at b68c312
I read all of the broker's code, and ran the built program over real sockets.

### Bugs, worst first
**1. On a busy processor, most listeners get only padding, though no thirteen clips fit.**
- Input: for i from 0 to 999, store the clip `c<i>` with 700 + 2i frames of one byte, a limit of 9 and every region. Its groups are `a,b`, `b,c` or `a,c`, by i mod 3. Send `ORDER c<i> 1000000000 9 1` for the first 500. Connect 1,000 listeners with different names, and send `START 1` and `ENTRY 0`. Pin the broker and two busy loops to one core, with `taskset`. Send `BREAK 8999`, and then a frame every 20 ms.
- The right answer: everyone gets `c0`, late. README.md says that if no thirteen clips fit, "slow planning or a slow processor only makes a break late, and never turns it into padding". So does rule 10 in NOTES.md.
- What it did: in two runs of three, about 590 listeners got padding from the break's first frame, so their sponsor's clip was lost. The log said "plays were saved late". With three busy loops it was about 690, also in two runs of three. With nothing pinned and twelve busy loops on four cores, it was 661. On an idle machine everyone got `c0`, after 1.6 s. Runs with no orders, or with 100 or 300 clips, were only late, even with seven busy loops on the core.

**2. Removed and replaced clips keep their memory, so a broker with no clips answers `ERR full`.**
- Input: start with `STET_MEMORY=256M` and no data. For i from 0 to 4, send `CLIP e<i> 1024 16384 9 * -` with its 16 MiB, and then `REMOVE e<i>`. `CLIPS` now gives `OK 0`. Store one more such clip.
- The right answer: `OK`. NOTES.md says that such a clip needs a limit of about 170 MB, and that a removed clip's memory only waits for a compaction that it's in. The log showed no compaction.
- What it did: `ERR full`, and the same every 30 s for two minutes. After a restart it gave `OK`.
- Replacing one clip does it too. With 256M, the sixth upload of one 16 MiB clip is refused. Removing the clip and waiting didn't help, and it was only taken again after 58 uploads of a one-byte clip. With 64M, only 20 of 40 uploads of one 30-second clip (1,500 frames of 320 bytes) were taken. With no `STET_MEMORY`, 64 uploads of one 16 MiB clip left the broker holding 1,081 MB, where it leveled off.

**3. With very short frames, slow planning makes everyone miss the whole break.** This is minor, since it needs both a slow catalog and unusual frames.
- Input: 1,000 clips with even lengths from 694 to 2,080 frames, each in 32 consecutive groups out of a ring of 40, and orders for 500 of them. Connect 1,000 listeners that keep reading, on an idle machine. Send `ENTRY 0`, `BREAK 8999`, and then a frame every millisecond.
- The right answer: everyone gets a clip, late, by rule 10 in NOTES.md, which has no exception for short frames. They do at 20 ms, and they do at 1 ms with twelve clips.
- What it did: in three runs of three, all 1,000 got `SKIP`, and no frame of the break.

### For the owner to decide
README.md or NOTES.md names each of these gaps. I tried them, and each could hurt someone.
- **A stranger can spend a sponsor's order.** Listeners don't sign in. Made-up names used up all of an order for 500 plays, with one play each, and `ORDERS` reported them as played. Giving someone else's name spends that person's limits too.
- **A stranger can stop all clips, or keep listeners out.** With 64M, about 120,000 made-up names, in under three minutes of back-to-back breaks, left the next break all padding and a new clip refused. A restart freed enough memory to play clips again, but names can't be deleted. One client can also take every seat, and then others get `ERR busy`.
- **A crash can use up an order with nothing delivered.** 300 listeners were one frame into a clip with an order for 300, when the broker got SIGHUP, as from a closed terminal. After the restart, `ORDERS` gave `ad 300 1 1 0 300`. No command releases those holds, so the studio has to raise the total. SIGKILL leaves holds too. SIGTERM and Ctrl-C gave them all back.
- **A clip can count though nobody read it.** A listener that never read its audio was counted for a whole ten-second clip, which fitted in the network's buffers.
- **A studio that reconnects starts a new show,** so `per_show` starts again. A listener with a `per_show` of 1 heard the clip before and after a dropped studio connection.
- **Long lineups can cost listeners all their clips.** With 1,000 clips of about 100 frames and the longest break, 748 of 1,000 listeners got only padding. README.md measured 40 to 60%.

### What I tried that held
- About 490,000 lineups, for breaks and added frames, as clips and orders changed. All kept the rules on rivals, regions, repeats and limits. Those from catalogs of up to eleven clips also matched a model of my own that tries every lineup.
- The ticket's cases, README.md's example, odd lines, wrong tokens, and the largest frame number.
- 200 connections sharing 60 names through cut and extended breaks, as orders ran out. No limit was passed, and every count matched what was received.
- 10,000 listeners at one break, an `EXTEND` at every frame for 1,000, and 250 uploads of 16 MiB during a show, followed by a kill and a restart.
- Shutdowns as 3,000 listeners start a break, a second broker on the same data, saved files cut short, and half-open connections at a full broker.
