# Notes

## Open questions
SPEC.md is a short brief, so these were decided here. The owner may want otherwise.

- **What survives a reboot?** Pages that a node owns or is handing over, the requests that wait
  there, its guesses, its promises to refuse old copies, and its unfinished operation. Read copies
  and timers don't. A node saves as part of each step, before that step's messages leave, so a
  reboot falls between steps. The disk is simulated, and nothing is written to a real one.
- **Does a node always come back?** Yes. Nobody takes over its pages or gives up on its read
  copies, so operations that need it wait until it's up.
- **When is a write complete?** At the step in which the owner changes the cell. A read returns the
  latest such write at the moment that the read completes.

## Rules that must always hold
1. A write happens only after every other readable copy of its page is invalidated.
2. A read returns the latest completed write.
3. A page never has two owners, and is never lost, whatever is delayed, repeated or rebooted.
4. No waiting request is lost: every scripted read and write completes, exactly once.
5. A bouncing page stays longer with each owner, but is never held back beyond the limit.
6. A chase never goes round in circles, and leaves a shorter chain behind it.
