# Notes

## Open questions
- **Does a long chase break rule 12?** A line still pays for the messages that it causes: a hop for
  each stale guess, and an invalidation for each copy that's still out. Earlier nodes can leave many
  of either. The ticket has those messages print as before, so the rule is taken to be about all
  else. A long chase also takes memory for the square of its length: after 20,000 nodes have written
  in turn, a read by the first takes 1.7 GB.

## Rules that must always hold
1. A write happens only after every other readable copy of its page is invalidated.
2. A read returns the latest completed write.
3. A page never has two owners, and is never lost, whatever is delayed, repeated or rebooted.
4. No waiting request is lost: every scripted operation completes, exactly once. Only a stuck node's
   remaining lines, and the lines after the sync at which it's stuck, may go undone.
5. A bouncing page stays longer with each owner, but is never held back beyond the limit. Nor is a
   page that's held for a lock.
6. A chase never visits a node twice, counting the node that asks, and leaves a shorter chain
   behind it.
7. With no reboots, a write among N nodes takes at most N × (hold limit + 8 × max delay) ticks,
   however busy the others are. So does a read, if the least and greatest delays are equal.
8. No add is lost or applied twice, and a lock is taken only while its cell holds 0, whatever is
   delayed, repeated or rebooted.
9. Every run ends, and no node is called stuck if its cell's latest value would let it go on.
10. With one cell to a page, no page is ever called contested.
11. Memory doesn't grow with the length of an outage.
12. A line doesn't get slower for all the nodes that used its page before it.

In all of these notes, each read of an await or a lock is a read. Each add, and each try at a lock,
is a write of the value that it leaves, even if the try fails.

## Other rules
**Operations**
- A write is complete at the step in which the owner changes the cell. A read returns the latest
  such write at the moment that the read completes.
- A node starts its next line one tick after an operation completes. An operation that a reboot
  interrupts carries on afterward.
- A read's wait has no bound where delays vary, because it asks again whenever an invalidation
  overtakes its copy.
- A read can be answered more than once. Its node ignores a copy that comes after it has begun
  another operation on that page, so a read that has to ask always waits for its own answer.
- If a request is sent again while it still waits at the node that will answer it, only the first
  is answered.
- Values are 64-bit integers. A time in a script or an option is at most 1,000,000,000 ticks.
- A script with a mistake runs nothing.

**Awaits and locks**
- An await compares signed values, and sees only those that it reads. It misses one that's
  overwritten before it reads again.
- A lock is only a cell. Any node can free it, also by an add that makes 0. A node that locks a cell
  that it already holds waits like any other, and waiters aren't served in any promised order.
- A node that has read 0 and is down when its try is due makes that try when it's back, without
  reading again.
- A stuck node's reboots before the sync still happen, wherever their lines stand.

**With `--hold-locks`**
- A successful try at a lock lengthens its node's hold on the page, until the node has freed every
  lock that it took there during this stay, or has had the page for the limit. A failed try or a plain
  write lengthens nothing, and `--hold-limit 0` turns these holds off too.
- A write or an add that leaves 0 frees the lock. After the last one, the page goes to the first
  waiting writer in that same step, unless its ordinary hold is still running.
- Meanwhile reads are served, and writers wait in order, even one that would free the lock. A reboot
  or a sync doesn't end the hold.
- The limit counts from the page's arrival, as for any hold, and not from the lock.
- If the limit takes the page away, its locks stay taken, but don't hold it when it comes back.
- The output shows only the ordinary hold. The next owner's comes from that and the whole stay.

**Pages and chases**
- A page is bouncing if it leaves within four `--max-delay`s of the end of its ordinary hold. Its
  first move, from its home, doesn't count. The first hold is one `--max-delay`, and one quiet stay
  resets it to 0.
- A hold runs from the page's arrival, and a reboot doesn't restart it. A page can stay beyond the
  limit only because nobody wants it, or its owner is down or is finishing a write.
- An old owner keeps no read copy.
- The chase that's shown is the one that was answered. It ends where the request joined the queue,
  and doesn't count earlier attempts. If the page comes to a node that passed the request on before
  any owner has seen it, the chase ends there, and the hops beyond show only in the messages.
- Only writes decide whether a move is unrelated. Reading another node's cell doesn't make it
  related.
- A page with a needless copy is contested too. Whether a node knows a cell is judged just before
  each read of it completes. A write's chase ends the reads that count for a copy, as a read's does,
  and a reboot or a sync doesn't.
- A write makes other nodes forget its cell even if it leaves the same value, as a failed try does.
  An add or a try isn't listed among the cells that its node read.
- A system of any size is accepted. A chase's memory grows with the square of its length.

**The network and reboots**
- A repeated message arrives twice, the second time one more delay later.
- An unanswered message is sent again after four `--max-delay`s, and the wait then doubles, up to
  1,024 times that. A node doesn't announce that it's back, so an outage of 1,300 ticks can hold a
  read for 2,544.
- A reboot keeps the pages that a node owns or is handing over, the requests that wait there, its
  guesses, its promises to refuse old copies, the locks for which it holds a page, and its unfinished
  operation, await or lock. It loses read copies and timers.
- A node saves as part of each step, before that step's messages leave, so a reboot falls between
  steps. The disk is simulated, and nothing is written to a real one.
- A node always comes back. Nobody takes over its pages or gives up on its read copies, so
  operations that need it wait until it's up.
- Reboots of one node that overlap count as one outage.
