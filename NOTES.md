# Notes

## Rules that must always hold
In these rules, each read of an await or a lock is a read, and each add or try at a lock is a write.

1. A write happens only after every other readable copy of its page is invalidated.
2. A read returns the latest write that's complete when the read completes. A write is complete at
   the step in which the owner changes the cell.
3. A page never has two owners, and is never lost, whatever is delayed, repeated or rebooted.
4. No waiting request is lost: every scripted operation completes, exactly once, even if a reboot
   interrupts it. Only a stuck node's remaining lines, and the lines after the sync at which it's
   stuck, may go undone.
5. A bouncing page stays longer with each owner, but no page is held back beyond the limit, even for
   a lock. It can stay longer only because nobody wants it, or its owner is down or is finishing a
   write.
6. A chase never visits a node twice, counting the node that asks, and leaves a shorter chain
   behind it.
7. With no reboots, a write among N nodes takes at most N × (hold limit + 8 × max delay) ticks,
   however busy the others are. So does a read, if the least and greatest delays are equal. Where
   they vary it has no bound, as it asks again whenever an invalidation overtakes its copy.
8. No add is lost or applied twice, and a lock is taken only while its cell holds 0, whatever is
   delayed, repeated or rebooted.
9. Every run ends, and no node is called stuck if its cell's latest value would let it go on.
10. With one cell to a page, no page is ever called contested.
11. Memory doesn't grow with the length of an outage.
12. A line doesn't get slower for all the pages and nodes that were used before it, even on its own
    page, except that it pays for its own hops and invalidations. A chase's memory grows with the
    square of its length.

## Other rules
**Scripts**
- A system of any size is accepted. Values are 64-bit integers, and a time in a script or an option
  is at most 1,000,000,000 ticks.
- A script with a mistake runs nothing.
- A node starts its next line one tick after an operation completes.

**Awaits and locks**
- An await compares signed values, and sees only those that it reads. It misses one that's
  overwritten before it reads again.
- A lock is only a cell, so an add that makes 0 frees it too. A node that locks a cell that it
  already holds waits like any other, and waiters aren't served in any promised order.
- A node that has read 0 and is down when its try is due makes that try when it's back, without
  reading again.
- A stuck node's reboots before the sync still happen, wherever their lines stand.

**Holds**
- A page is bouncing if it leaves within four `--max-delay`s of the end of its ordinary hold, even
  if a lock kept it until then. Its first move, from its home, doesn't count. The first hold is one
  `--max-delay`, and one quiet stay resets it to 0.
- Every hold runs from the page's arrival, and neither a reboot nor a sync ends or restarts it.
  Writers wait for it in order, even one that would free the lock that holds the page.
- With `--hold-locks`, the page goes to the first waiting writer in the step that frees its last
  lock, unless its ordinary hold is still running. If the limit takes the page away first, its locks
  stay taken.

**Copies and chases**
- An old owner keeps no read copy.
- A request that's sent again is answered only once if the first still waits at the node that will
  answer it. Otherwise a read can be answered again. Its node ignores a copy that comes after it has
  begun another operation on that page, so a read that has to ask always waits for its own answer.
- The chase that's shown is the one that was answered. It ends where the request joined the queue,
  and doesn't count earlier attempts. If the page comes to a node that passed the request on before
  any owner has seen it, the chase ends there, and the hops beyond show only in the messages.

**Contested pages**
- Whether a node knows a cell is judged just before each read of it completes. Another node's write
  makes it forget the cell even if that leaves the same value, as a failed try does.
- A write's chase ends the reads that count for a copy, as a read's does. A reboot or a sync
  doesn't.

**The network and reboots**
- A repeated message arrives twice, the second time one more delay later.
- An unanswered message is sent again after four `--max-delay`s, and the wait then doubles, up to
  1,024 times that. A node doesn't announce that it's back, so an outage of 1,300 ticks can hold a
  read for 2,544.
- A reboot keeps the pages that a node owns or is handing over, the requests that wait there, its
  guesses, its promises to refuse old copies, the locks for which it holds a page, and its
  unfinished operation, await or lock. It loses read copies and timers.
- A node saves as part of each step, before that step's messages leave, so a reboot falls between
  steps. The disk is simulated, and nothing is written to a real one.
- A node always comes back. Nobody takes over its pages or gives up on its read copies, so
  operations that need it wait until it's up.
- Reboots of one node that overlap count as one outage.
