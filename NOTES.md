# Notes

## Open questions
SPEC.md is a short brief, so these were decided here. The owner may want otherwise.

- **What survives a reboot?** Pages that a node owns or is handing over, the requests that wait
  there, its guesses, its promises to refuse old copies, and its unfinished operation. Read copies
  and timers don't. A node saves as part of each step, before that step's messages leave, so a
  reboot falls between steps. The disk is simulated, and nothing is written to a real one.
- **Does a node always come back?** Yes. Nobody takes over its pages or gives up on its read
  copies, so operations that need it wait until it's up.
- **When is a write complete?** At the step in which the owner changes the cell. A read returns the
  latest such write at the moment that the read completes.
- **Which path is shown when the page comes back to a request?** A request waits at each node that
  passes it on. If the page comes to one of those before any owner has seen the request, that node
  answers it, and the chase ends there. The hops beyond answered nothing, so like earlier attempts,
  they show only in the messages.
- **Should a read's wait have a bound?** It has none where delays vary, because a read asks again
  whenever an invalidation overtakes its copy. Against a writer that never pauses, the slowest of
  500,000 reads took 13 `--max-delay`s. The other way is for a write to wait until each copy has
  arrived, which costs more messages and slows writes.
- **Should work resume as soon as a node is back?** It doesn't. An unanswered message is sent again
  after four `--max-delay`s, and the wait then doubles, up to 1,024 times that. So an outage of 1,300
  ticks can hold a read for 2,544. The other way is for a node to announce that it's back.
- **How large a system is it for?** Any size is accepted, but one chase of 10,000 hops needs about
  400 MB, and that grows with the square of its length. Each copy and move also copies the page's
  written cells, so taking turns to fill one page of 65,536 cells takes about 5 seconds. The other
  ways are to refuse such sizes, or to share paths and cells between messages.

## Rules that must always hold
1. A write happens only after every other readable copy of its page is invalidated.
2. A read returns the latest completed write.
3. A page never has two owners, and is never lost, whatever is delayed, repeated or rebooted.
4. No waiting request is lost: every scripted read and write completes, exactly once.
5. A bouncing page stays longer with each owner, but is never held back beyond the limit.
6. A chase never visits a node twice, counting the node that asks, and leaves a shorter chain
   behind it.
7. With no reboots, a write among N nodes takes at most N × (hold limit + 8 × max delay) ticks,
   however busy the others are. So does a read, if the least and greatest delays are equal.

## Other rules
- A page is bouncing if it leaves within four `--max-delay`s of the end of its hold. Its first move,
  from its home, doesn't count. The first hold is one `--max-delay`, and one quiet stay resets it to 0.
- A hold runs from the page's arrival, and a reboot doesn't restart it. A page can stay beyond the
  limit only because nobody wants it, or its owner is down or is finishing a write.
- An old owner keeps no read copy.
- A read can be answered more than once. Its node ignores a copy that comes after it has begun
  another operation on that page, so a read that has to ask always waits for its own answer.
- A repeated message arrives twice, the second time one more delay later.
- A node starts its next line one tick after an operation completes. An operation that a reboot
  interrupts carries on afterward.
- Reboots of one node that overlap count as one outage.
- The chase that's shown is the one that was answered. It ends where the request joined the queue,
  and doesn't count earlier attempts.
- Only writes decide whether a page is contested. Reading another node's cell doesn't make a move
  related.
- Values are 64-bit integers. A time in a script or an option is at most 1,000,000,000 ticks.
- A script with a mistake runs nothing.
