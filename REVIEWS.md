# Reviews

## 2027-01-08, of commit 1eda000

Two bugs, both in what a run costs. I found no wrong value, lost operation or panic.

### Tried
- 30,000 random scripts, with up to 10 nodes, every kind of line, and varied delays, repeats, limits
  and `--hold-locks`. A separate checker compared the printed values, locks, owners, holds, stuck
  nodes, totals and contested pages with the rules, and checked the bound on waits and that no chase
  names a node twice. All passed.
- Odd input: an empty script, a byte-order mark, CR LF, tabs, bad UTF-8, numbers out of range, a
  second `nodes` line, a link, a pipe, a folder, and the program's own output. All were fine.
- Large runs: 100,000 readers of one page, 1,000 nodes at one lock or barrier, many writers of one
  page, and the longest outage.

### Bug 1: a long outage of a node with a read copy takes gigabytes for a few reads

    awk 'BEGIN {
      print "nodes 4 pages 1 page-size 512"
      for (i = 0; i < 512; i++) print "0 write", i, 1
      print "sync\n1 read 0\nsync\n1 reboot at 0 for 1000000000\n0 write 0 2\n2 read 0\n3 read 0"
    }' | tmp/main --show summary

**Right:** a few megabytes. There are four nodes, one page of 4 KB, and two reads that wait behind a
write. The outage is within the limit, and since a node always comes back, a long one is the only way
to script a dead node. If node 0 is the one that's down, the reads wait as long, and it takes 13 MB.

**Seen:** the values are right, but it takes 3.9 GB. When node 1 is back, each waiting read is sent
about 48,800 copies of the page. With eight nodes, of which 2 to 7 read, I stopped it at 10 GB, before
any output. With eight nodes and 4,096 cells, an outage of 10,000,000 ticks takes 0.9 GB, and one of
100,000,000 takes 9.2 GB. NOTES.md says that a read can be answered more than once, but not that
memory grows with the length of an outage.

### Bug 2: a write gets slower for every node that has ever written its page

    awk -v earlier=50000 'BEGIN {
      print "nodes 50000 pages 1 page-size 1"
      for (i = 0; i < earlier; i++) print i, "write 0 1\nsync\n0 write 0 1\nsync"
      for (i = 0; i < 50000; i++) print "1 write 0 1\nsync\n2 write 0 2\nsync"
    }' | tmp/main --show summary

**Right:** under a second. README.md says that a line "doesn't get slower for all the pages and nodes
that were used before it". The page has one cell and the chases are short, so neither cost that
NOTES.md names applies. With `earlier=0`, the 100,000 writes by nodes 1 and 2 take 0.2 seconds.

**Seen:** 26 seconds, of which those same writes take 16. Likewise, if each node runs just `add 0 1`,
with no syncs, 10,000 nodes take 2 seconds and 50,000 take 60. It takes thousands of nodes to notice.

### For the owner to decide
README.md or NOTES.md names each of these gaps, so they aren't counted as bugs.

1. **Should `--hold-locks` work on a page that has been quiet?** The ticket says that the hold lasts
   until the lock is freed. But the limit ends it, and counts from the page's arrival, so a home node
   gains nothing after tick 80. Run this with `--max-delay 1 --repeat 0 --hold-locks`:

       nodes 2 pages 1 page-size 2
       0 wait 100
       0 lock 0
       0 wait 30
       0 write 0 0
       1 wait 105
       1 write 1 7

   The page moves at tick 107, six ticks after the lock, just as without the option. With waits of 0
   and 5 in place of 100 and 105, it stays until the lock is freed. Nothing printed says that a lock's
   hold was cut short, so a comparison could wrongly show that the cure does nothing.
2. **Should a long chase cost so much memory?** If 20,000 nodes write one cell in turn, with syncs
   between, one `1 read 0` then takes 1.7 GB. With 50,000 nodes and a write, I stopped it at 6 GB.
3. **Should an await miss a value that's soon overwritten?** With `0 wait 20`, `0 write 0 1`,
   `0 write 0 0` and `1 await 0 1`, node 1 is stuck, though it was already waiting when the cell held
   1. A real polling node could miss it too, and the run does report it.
4. **Should a node announce that it's back?** After `0 reboot at 0 for 1300`, `1 read 0` takes 2,544
   ticks. So a reboot can seem to cost nearly twice what it does.

## 2027-01-08, second review, of commit 280315f

Two more bugs, again in what a run costs. I found no wrong value, lost operation or panic. The code
hasn't changed since the review above, so its bugs and questions are still open, and the numbers here
go on from them.

### Tried
- 20,000 random scripts with `--show messages`, with up to 25 nodes, delays up to 1,000, every message
  repeated, and crowded, overlapping and zero-length reboots. A separate checker followed the messages.
  No write happened before each copy's invalidation was acknowledged, every guess named the right
  move, just the messages to nodes that were down were lost, and the totals added up. The three
  `--show` levels agreed.
- The ticket's "prints what it does today, as fast". Each of those runs without `--hold-locks` printed
  the same as a build of bb121b1, and two large runs took about as long. All 19 given cases pass, and
  the numbers that README.md gives for its examples are right.
- Bad, repeated and misspelled options, odd ways to write a number, control characters in a mistake,
  and closed input and output. All were fine.
- Large runs: one very wide row among 50,000 in the summary, 10,000 nodes that chase down one chain at
  once, a write after 100,000 readers, and the longest outage at each stage of a move.

### Bug 3: one write takes minutes if its node goes down while a large page is on its way

    awk 'BEGIN {
      print "nodes 2 pages 1 page-size 65536"
      for (i = 0; i < 65536; i++) print "0 write", i, 1
      print "sync\n1 write 0 2\n1 reboot at 1 for 1000000000"
    }' | tmp/main --show summary --max-delay 1

**Right:** about a second. NOTES.md says that each copy and move costs the page's written cells, but
here there are two nodes, one move and no read copy. With `0 reboot at 0 for 1000000000` as the last
line, the write waits as long, there are as many messages (244,000), and it takes 0.2 seconds.

**Seen:** the values are right, but it takes over three minutes, or 40 seconds with the default delays.
With 4,096 cells it takes 5 seconds. Unlike bug 1, it needs no readers, and memory stays under 20 MB.

### Bug 4: a busy page gets slower for every node that has ever read it

    awk -v earlier=100000 'BEGIN {
      print "nodes 100000 pages 1 page-size 1"
      for (i = 0; i < earlier; i++) print i, "read 0\nsync\n0 write 0 0\nsync"
      print "1 add 0 1 times 50000\n2 add 0 1 times 50000\n3 await 0 100000"
    }' | tmp/main --show summary --hold-limit 0

**Right:** about a second. README.md says that a line "doesn't get slower for all the pages and nodes
that were used before it". The earlier readers' copies are all gone. Their lines alone take 0.6
seconds, and with `earlier=0` the last three lines take 0.4.

**Seen:** 14 seconds, or 7 with `earlier=50000`. Unlike bug 2, only three nodes ever write the page.
With the default hold limit it takes 2 seconds, and with `--max-delay 1 --repeat 0` it doesn't slow
down. It takes tens of thousands of nodes to notice.

### For the owner to decide
README.md or NOTES.md names each of these, so they aren't counted as bugs.

5. **Should a page that's truly shared be called contested by unrelated writes?** Let nodes 0 and 1
   each run `add 0 1` and `add 1 1`, in turn, 500 times, on one page of two cells. With
   `--hold-limit 0`, the summary blames unrelated writes for 99 of 1,196 moves, and then lists both
   nodes as writing `[0] [1]`. Add `--max-delay 1 --repeat 0`, and no page is contested. Both follow
   README.md's definition, but the verdict comes from the timing, and neither node has a cell of its own.
6. **Should false sharing between a writer and a reader be reported?** On one page of two cells, run
   `0 write 0 1 times 1000`, `0 write 1 1` and `1 await 1 1`. That takes 2,472 messages and 4,626 ticks,
   against 5 and 1,014 with a page for each cell. The summary says "No page is contested by unrelated
   writes", since only moves count.
7. **Is filling a large page by turns fast enough?** NOTES.md says that 65,536 cells take about 5
   seconds. With two nodes writing alternate cells, I measured 45 with a sync after each write, and 33
   with no syncs and `--hold-limit 0`. The commit that gave that figure is as slow here.
8. **Should there be a cheap way to script a dead node?** Waiting nodes keep sending for the whole
   outage. After `0 reboot at 0 for 1000000000`, one read by each of 999 nodes takes 49 million messages
   and 32 seconds.
