# Pages That Follow Writers

A simulator of distributed shared memory. Several nodes appear to read and write one array. Each
page of it moves to its latest writer, and a node knows only a page's probable owner. You script the
reads, writes, adds, awaits, locks and reboots, and see the values, the chases, the waits, and the
pages that unrelated writes contest.

    stet build
    tmp/main examples/tour.txt                    # reads, writes and a reboot
    tmp/main examples/tour.txt --show messages    # the same, with every message
    tmp/main examples/chain.txt                   # a long chase shortens the next one
    tmp/main examples/lock.txt                    # three nodes take turns under a lock
    tmp/main examples/bounce.txt --show summary   # 17 moves a page
    tmp/main examples/bounce.txt --show summary --hold-limit 0   # about 580 without holds
    tmp/main examples/contest.txt --max-delay 1 --repeat 0                # ends at tick 740
    tmp/main examples/contest.txt --max-delay 1 --repeat 0 --hold-locks   # ends at tick 262

`--help` lists the options for the network's delays, repeats and seed. A seed always gives the same
run. The exit code is 1 for a mistake in the script, 2 for a bad option or an unreadable file, and
4 if a node is stuck.

## Scripts

    nodes 3 pages 2 page-size 4   # This comes first. Nodes and addresses count from 0.
    1 write 0 42                  # node 1 writes 42 to address 0
    1 add 0 5                     # in one indivisible step. The sum wraps around at 64 bits.
    2 read 0 times 3              # a read, a write or an add can be repeated
    2 await 0 47                  # reads address 0 until it holds at least 47
    2 lock 4                      # reads address 4 until it holds 0, and then tries to set it
    2 write 4 0                   # any write of 0 frees a lock, and a reboot doesn't
    2 wait 10                     # ticks
    0 reboot at 5 for 20          # down 5 ticks after the last sync, whatever it's doing
    sync                          # all of the above finishes, and the network goes quiet
    0 read 0

Each node runs its own lines in order, at the same time as the others. Cells start at 0, and page
`p` starts at node `p % nodes`.

If a read of an await or a lock doesn't let its node go on, it prints `waits on`. The node then
watches its own copy of the page, while it still serves the others. It reads again one tick after
that copy is invalidated or it hands the page over, or at the tick when it's back from a reboot. So
waiting costs no messages and no real time.

One tick after a lock reads 0, its node takes the page as a write does. If the cell is still 0, it
sets it to its own number plus 1. Otherwise it prints `fails to lock`, and goes back to reading.
Each add and each try counts as a write of the value that it leaves, even a try that fails.

If nothing more can happen at a sync or at the end, and some nodes still wait, the run stops there.
After the summary, it names each *stuck* node, its line and its cell.

## Letting a lock's holder keep its page

A node that takes a contested lock soon loses the page to nodes whose tries can only fail, and then
queues behind them just to free the lock. With `--hold-locks`, it keeps the page from other writers
until it has freed every lock that it took there during this stay. Reads are still served. The
output shows only the ordinary hold.

That's useful when several nodes want one lock at once, and each keeps it for longer than a few
messages take. It delays writes to the page's other cells, so give such a lock a page of its own.

**`--hold-limit` ends this hold too,** so that a lock that's never freed can't keep a writer waiting
for ever. The limit counts from the page's arrival, and not from the lock. So the option does nothing
for a node that has already had the page that long, or whose ordinary hold is at the limit. Set the
limit above the longest stay that you want to protect. With a limit of 20, the 30-tick turns of
examples/contest.txt end at tick 829.

## Reading the output

    88  node 1 reads [0] = 5 after 17 ticks, chase 4: 1 > 2 > 3 > 4 > 5

That read completed at tick 88, and its request took four hops to find the owner. A chase of 0 in
the summary means that the node didn't have to ask. In a message, `guess 2@5` says that the page's
fifth move took it to node 2.

If any await or lock finished, the summary has a row for its cell. Each is one *wait*, even if it
succeeded at once, and lasts from its first read's start to its last operation's completion. That
table leaves out the reads and failed locks of a wait that got stuck.

A page is *contested by unrelated writes* (false sharing) if it had an unrelated move or a needless
copy. With one cell to a page, there are none of either.

- A move is *unrelated* if a node took the page from an earlier writer, and then overwrote no other
  node's value while it had it.
- A node *knows* a cell if it has read or written it since it last went down, and since any other
  node last wrote it.
- A read with a chase fetches one copy. That's *needless* if the node already knows each cell that
  it reads on that page, from that read until its next chase there.
- Each read of an await or a lock counts as a read, and each add and each try as a write.

The summary then lists the cells that each node wrote on that page. For each node that fetched a
needless copy, it also lists every cell that the node read there.

    Page 0 is contested by unrelated writes, which caused 2 of 4 moves and 1 needless copy.
      node 1 wrote [0]
      node 2 wrote [0]
      node 3 wrote [1]
      node 2 read [0]

## How it works

- **Chases.** A request follows each node's guess. Guesses carry the number of the move, so each hop
  goes forward in the page's history. The owner then tells every node on the way where the page is.
- **Busy pages.** A page can move as fast as a request follows it. So a request also waits at each
  node that passes it on, and is answered there if the page comes back first. It never has to
  return to a node, and among N nodes its chase has at most N − 1 hops. Each of them keeps the path
  so far, so memory grows with the square of a chase's length, to about 400 MB for 10,000 hops.
- **Reads and writes.** The owner hands out read copies. Before it writes, it invalidates them all
  and waits for the answers. Waiting writers form a queue that moves with the page.
- **Holds.** If a page leaves about as soon as it may, its next owner keeps it from other writers
  twice as long, up to `--hold-limit`. Reads are still served meanwhile.
- **Reboots.** A node that's down misses its messages, and comes back with only its saved state.
  Senders try again, and keep a page until its new owner has saved it. The node that will answer a
  request keeps only one for each operation, however often it's sent.
- **Costs.** A page shares its cells, its queue and its records with its copies (src/shared_map.stet
  and src/shared_queue.stet). So a move costs about the same however many nodes have used the page.

The nodes' rules are in src/node.stet. src/coherence.stet says why they're safe, src/circles.stet
why no chase goes round in circles, src/requests.stet why no waiting request is forgotten, and
src/pursuit.stet why a request reaches the page. Their lemmas are in src/proofs/. src/waits.stet
makes awaits and locks out of those nodes' operations.

## What's proved

From here on, an *operation* is one read or write, and an add or a try at a lock is a write, even if
the try fails. An await or a lock is a series of operations, and may never finish.

For each page, with any number of nodes, with or without `--hold-locks`, and with any order of
delays, repeats, losses and reboots:

**Reads and writes**
- A write happens only when no other node has a readable copy of its page.
- A read returns the latest completed write, or 0 if there's none.
- A page never has two owners, and some node always has it saved.
- What completes is the operation that its node began, and it completes at most once. No message or
  reboot starts, changes or drops an operation.

**Adds, locks and waits**
- An add leaves its cell's latest value plus its amount, wrapped to 64 bits, in the one step that
  completes it. Only a completed write changes a cell, so no add is lost or applied twice.
- A try at a lock succeeds just when its cell holds 0, and sets it to the node's number plus 1. A try
  that fails leaves the value as it was.
- While a node owns a page or has a read copy, no other node's step changes that page's cells, or
  leaves the node with nothing to read.
- Given the results of its operations, an await ends just when it reads enough. A lock goes on to a
  try just when it reads 0, and ends just when a try succeeds.

**No waiting request is lost**
- No node drops a request that's still wanted, unless it judges the request *dealt with*. That should
  mean that a write has joined the page's queue, or a read has been sent a copy. That nodes judge
  this rightly is only tested. The network may still lose a request.
- If an operation's request comes again while it waits for an answer, the two may be merged. The
  one that was waiting keeps its place and its whole chase, and counts for the later attempt.
- The page's record, which they judge by, is right. It records a write only as that joins the queue,
  and a read only as that is sent a copy.
- A writer in a page's queue keeps its place until it gets the page. It has only one place, and
  nobody has one without an unfinished write.
- While an operation is unfinished, a timer is running for it: at its own node, or, for a write that
  waits its turn, at the node that has the page.
- When a timer is due, the node sends its request, its invalidations or the page again. A node
  acknowledges every invalidation and every page that it receives.
- An owner with no operation of its own answers all the requests that wait for it, and an operation
  completes as soon as its node has what it needs.

**Holds**
- A page doesn't move before its hold is over. A bouncing page's hold grows with each move, up to
  the limit.
- The limit counts from the page's arrival. Once it's reached, the owner hands the page to a waiting
  writer in its next step, even if it has a lock there. Only its own write, waiting for
  invalidations, can put that off.
- With `--hold-locks`, a successful try starts a lock's hold, and nothing else does. It lasts until
  that node's write or add leaves 0 in the cell, whatever arrives or reboots, or until the page
  leaves. While any lock holds the page, the page can't leave before the limit.
- Once no lock holds the page and its ordinary hold is over, an owner with no unfinished operation
  there hands it to the first waiting writer in that same step.
- A lock holds a page only with its owner, only while its cell isn't 0, and never without the option.

**Chases**
- No message takes a node's guess back to an earlier move, and a request is only passed on along a
  later guess than the one that it came by.
- No chase names a node twice, counting the node that asks. A request is never sent to that node, or
  to one that its chase already names.
- A node that passes a request on adds itself to the chase, and trims nothing. It keeps the request
  until the asker sends another, or the page arrives. If the page arrives, it takes the request up,
  unless it judges it dealt with.
- A chase stays whole while its request waits for the owner, or in the queue. An operation reports
  the chase that came with the page, or with a copy that answers that same operation.
- When the owner answers a read or hands the page to a writer, it sends its guess to each other node
  on that chase. A node takes any newer guess that it's sent, unless that names the node itself.

### Where the proofs stop

They're about the nodes and their messages (src/node.stet, src/cluster.stet and src/waits.stet), one
step at a time. In a *step*, one node starts an operation, receives a message, wakes for a timer or
reboots, and then does all that it can. A reboot never interrupts a step or damages what was saved.

They don't say that the simulator delivers the messages, runs the timers or wakes a waiting node, or
that the steps ever add up to a finished operation. Nor do they rule out running out of memory, or a
panic, as when the clock or a counter overflows.

The rules on chases and read copies say what a node does with a message that it's handed, and what
it sends. That src/cluster.stet passes copies, hints and answers along, and passes on the chase that
an operation reports, is only tested.

## What's checked as it runs

- A node begins an operation only when it has none running on that page.
- No operation completes twice, and none is unfinished at a sync or at the end.
- No node is called stuck if its cell's latest value would let it go on.

## What's only tested

- That every operation does complete in the end, and that every run ends.
- That a node begins just the operations that its lines call for, and that only a stuck run leaves
  any undone. That a waiting node reads again at the right tick, and at no other. Both are compared
  with a slow model on random runs.
- That a bouncing page's hold doubles, and that a quiet stay ends it. The proof would allow a hold
  that grows by one tick, or never shrinks.
- That the nodes get the right settings: `--hold-limit`, `--hold-locks`, and how soon a page has to
  leave to count as bouncing.
- That a page leaves at just the tick when its hold ends. That tick, and the next owner's hold, are
  compared with a slow model on random runs.
- That with no reboots, a write among N nodes takes at most N × (hold limit + 8 × max delay) ticks.
  So does a read, if the least and greatest delays are equal.
- That a printed chase is a path that the operation's own request took, and that the next chase is
  shorter for it.
- The simulated network: the range of its delays, how many messages it repeats and when, and the
  options that set them.
- What a scripted reboot loses, that a node that's down does nothing, and how long a node waits
  before it sends again.
- That a line of a script doesn't get slower for all the pages and nodes that were used before it,
  even on its own page. It still pays for its own hops and invalidations. Only one part of this is
  checked with the proofs: the copy of a page that's made to send it allocates no memory.
- That memory doesn't grow with the length of an outage. The test counts the requests and timers
  that are kept on random runs.
- The summary, including the waits and which pages are contested, which is compared with a slow
  model on random runs. That no page of one cell is called contested is tested on random runs too.
- Reading scripts, mapping addresses to pages, and the printed lines.
