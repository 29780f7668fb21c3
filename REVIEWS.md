# Reviews

## 2027-01-08, of commit 1eda000

Two bugs, both in what a run costs. I found no wrong value, lost operation or panic.

### Tried
- 30,000 random scripts, with up to 10 nodes, every kind of line, and varied delays, repeats, limits
  and `--hold-locks`. A separate checker compared the printed values, locks, owners, holds, stuck
  nodes, totals and contested pages with the rules, and checked the bound on waits and that no chase
  names a node twice. All passed.
- Odd input: an empty script, a byte-order mark, CR LF, tabs, bad UTF-8, numbers out of range, a
  second `nodes` line, a link, a pipe, a folder, and the program's own output. All were fine.
- Large runs: 100,000 readers of one page, 1,000 nodes at one lock or barrier, many writers of one
  page, and the longest outage.

### Bug 1: a long outage of a node with a read copy takes gigabytes for a few reads

    awk 'BEGIN {
      print "nodes 4 pages 1 page-size 512"
      for (i = 0; i < 512; i++) print "0 write", i, 1
      print "sync\n1 read 0\nsync\n1 reboot at 0 for 1000000000\n0 write 0 2\n2 read 0\n3 read 0"
    }' | tmp/main --show summary

**Right:** a few megabytes. There are four nodes, one page of 4 KB, and two reads that wait behind a
write. The outage is within the limit, and since a node always comes back, a long one is the only way
to script a dead node. If node 0 is the one that's down, the reads wait as long, and it takes 13 MB.

**Seen:** the values are right, but it takes 3.9 GB. When node 1 is back, each waiting read is sent
about 48,800 copies of the page. With eight nodes, of which 2 to 7 read, I stopped it at 10 GB, before
any output. With eight nodes and 4,096 cells, an outage of 10,000,000 ticks takes 0.9 GB, and one of
100,000,000 takes 9.2 GB. NOTES.md says that a read can be answered more than once, but not that
memory grows with the length of an outage.

### Bug 2: a write gets slower for every node that has ever written its page

    awk -v earlier=50000 'BEGIN {
      print "nodes 50000 pages 1 page-size 1"
      for (i = 0; i < earlier; i++) print i, "write 0 1\nsync\n0 write 0 1\nsync"
      for (i = 0; i < 50000; i++) print "1 write 0 1\nsync\n2 write 0 2\nsync"
    }' | tmp/main --show summary

**Right:** under a second. README.md says that a line "doesn't get slower for all the pages and nodes
that were used before it". The page has one cell and the chases are short, so neither cost that
NOTES.md names applies. With `earlier=0`, the 100,000 writes by nodes 1 and 2 take 0.2 seconds.

**Seen:** 26 seconds, of which those same writes take 16. Likewise, if each node runs just `add 0 1`,
with no syncs, 10,000 nodes take 2 seconds and 50,000 take 60. It takes thousands of nodes to notice.

### For the owner to decide
README.md or NOTES.md names each of these gaps, so they aren't counted as bugs.

1. **Should `--hold-locks` work on a page that has been quiet?** The ticket says that the hold lasts
   until the lock is freed. But the limit ends it, and counts from the page's arrival, so a home node
   gains nothing after tick 80. Run this with `--max-delay 1 --repeat 0 --hold-locks`:

       nodes 2 pages 1 page-size 2
       0 wait 100
       0 lock 0
       0 wait 30
       0 write 0 0
       1 wait 105
       1 write 1 7

   The page moves at tick 107, six ticks after the lock, just as without the option. With waits of 0
   and 5 in place of 100 and 105, it stays until the lock is freed. Nothing printed says that a lock's
   hold was cut short, so a comparison could wrongly show that the cure does nothing.
2. **Should a long chase cost so much memory?** If 20,000 nodes write one cell in turn, with syncs
   between, one `1 read 0` then takes 1.7 GB. With 50,000 nodes and a write, I stopped it at 6 GB.
3. **Should an await miss a value that's soon overwritten?** With `0 wait 20`, `0 write 0 1`,
   `0 write 0 0` and `1 await 0 1`, node 1 is stuck, though it was already waiting when the cell held
   1. A real polling node could miss it too, and the run does report it.
4. **Should a node announce that it's back?** After `0 reboot at 0 for 1300`, `1 read 0` takes 2,544
   ticks. So a reboot can seem to cost nearly twice what it does.
