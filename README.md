# Pages That Follow Writers

This program simulates distributed shared memory, in which several machines, called *nodes*, appear
to read and write one array. It's for a programmer who is studying how that works, or who wants to
see why one way of laying out data is slower than another. You write a short script of what each
node does, and the program shows what happens over a network that delays and repeats messages.

The array's cells are grouped into *pages*. Each page has one *owner*, and moves to whichever node
writes it. Other nodes read from copies, which the owner invalidates before it writes. Writers that
want the same page wait in its queue. Time is counted in *ticks*.

## A first run

In examples/counters.txt, two nodes each count in a cell of their own, but on the same page.

    nodes 2 pages 1 page-size 2   # Cells 0 and 1 share a page.
    0 add 0 1                     # Node 0 adds 1 to cell 0,
    1 add 1 1                     # while node 1 adds 1 to cell 1.
    sync                          # Both finish before either goes on.
    0 add 0 1
    1 add 1 1

Run `stet build` to build the program as tmp/main, and then give it the script.

    $ tmp/main examples/counters.txt
         0  node 0 adds 1, making [0] = 1
         7  page 0 moves from node 0 to node 1
         7  node 1 adds 1, making [1] = 1 after 7 ticks, chase 1: 1 > 0
        11  node 1 adds 1, making [1] = 2
        17  page 0 moves from node 1 to node 0, which holds it for 5 ticks
        17  node 0 adds 1, making [0] = 2 after 6 ticks, chase 1: 0 > 1

    0 reads and 4 writes by tick 17. The longest took 7 ticks.
    6 messages, 0 repeated. Nodes that were down missed 0.

    chase  operations
        0           2
        1           2

    page  owner  moves  longest hold  values
       0      0      2             5  [0]=2 [1]=2

    Page 0 is contested by unrelated writes, which caused 2 of 2 moves.
      node 0 wrote [0]
      node 1 wrote [1]

Each line above the summary begins with its tick. A node has only a guess at who owns a page, so its
request is passed from guess to guess until it finds the owner. That path is a *chase*, and
`chase 1: 1 > 0` took one hop, from node 1 to node 0. A page that keeps moving is kept from other
writers for a while by each new owner, which is a *hold*.

The last lines say that the page is *contested by unrelated writes*, which is also known as false
sharing. The nodes never use each other's cell, and yet they take the page from each other. To
separate the cells, examples/counters-apart.txt changes only the first line, to
`nodes 2 pages 2 page-size 1`.

    $ tmp/main examples/counters-apart.txt --show summary
    0 reads and 4 writes by tick 1. The longest took 0 ticks.
    0 messages, 0 repeated. Nodes that were down missed 0.

    chase  operations
        0           4

    page  owner  moves  longest hold  values
       0      0      0             0  [0]=2
       1      1      0             0  [1]=2

    No page is contested by unrelated writes.

Each node now starts with the page that it needs, and keeps it. The same work ends at tick 1 instead
of tick 17, and takes no messages instead of six.

## Options and exit codes

The program reads standard input if you name no script. `--show summary` prints only the summary,
and `--show messages` adds every message. `--help` lists the other options, which set the network's
delays, repeats and seed, and the holds. A seed always gives the same run.

| Exit code | Meaning |
|-|-|
| 0 | The script ran to its end. |
| 1 | The script has a mistake. |
| 2 | An option is wrong, or the script can't be read. |
| 3 | The output couldn't be written, as when the disk is full. |
| 4 | A node is stuck, waiting for a value that will never come. |

## Writing a script

A script can have these kinds of line. An *address* is a cell's number in the array.

    nodes 3 pages 2 page-size 4   # This comes first. Nodes and addresses count from 0.
    1 write 0 42                  # node 1 writes 42 to address 0
    1 add 0 5                     # in one indivisible step. The sum wraps around at 64 bits.
    2 read 0 times 3              # a read, a write or an add can be repeated
    2 await 0 47                  # reads address 0 until it holds at least 47
    2 lock 4                      # reads address 4 until it holds 0, and then tries to set it
    2 write 4 0                   # any write of 0 frees a lock, and a reboot doesn't
    2 wait 10                     # ticks
    0 reboot at 5 for 20          # down 5 ticks after the last sync, whatever it's doing
    sync                          # all of the above finishes, and the network goes quiet
    0 read 0

Each node runs its own lines in order, at the same time as the others. Cells start at 0, and page
`p` starts at node `p % nodes`. A node that's down misses its messages, so the others send them
again. It comes back with only the state that it has saved.

An await or a lock reads its cell. If the value doesn't let its node go on, it prints `waits on`.
The node then watches its own copy of the page, while it still serves the others. It reads again one
tick after that copy is invalidated or it hands the page over, or at the tick when it's back from a
reboot. So waiting costs no messages and no real time.

One tick after a lock reads 0, its node takes the page as a write does. If the cell is still 0, it
sets it to its own number plus 1. Otherwise it prints `fails to lock`, and goes back to reading.
Each add and each try counts as a write of the value that it leaves, even a try that fails, and each
read of an await or a lock counts as a read.

If nothing more can happen at a sync or at the end, and some nodes still wait, the run stops there.
After the summary, it names each *stuck* node, its line and its cell.

There are more scripts in examples/. tour.txt has reads, writes and a reboot, chain.txt shows how a
long chase shortens the next one, and in lock.txt three nodes take turns under a lock.

## Reading the output

    88  node 1 reads [0] = 5 after 17 ticks, chase 4: 1 > 2 > 3 > 4 > 5

That read completed at tick 88, and its request took four hops to find the owner. The owner then
tells each node on the way where the page is. A chase of 0 in the summary means that the node didn't
have to ask. In a message, `guess 2@5` says that the page's fifth move took it to node 2.

If any await or lock finished, the summary has a row for its cell. Each is one *wait*, even if it
succeeded at once, and lasts from its first read's start to its last operation's completion. That
table leaves out the reads and failed locks of a wait that got stuck.

A page is *contested by unrelated writes* (false sharing) if it had an unrelated move or a needless
copy. With one cell to a page, there are none of either.

- A move is *unrelated* if a node took the page from an earlier writer, and then overwrote no other
  node's value while it had it.
- A node *knows* a cell if it has read or written it since it last went down, and since any other
  node last wrote it.
- A read with a chase fetches one copy. That's *needless* if the node already knows each cell that
  it reads on that page, from that read until its next chase there.

The summary then lists the cells that each node wrote on that page. For each node that fetched a
needless copy, it also lists every cell that the node read there.

    Page 0 is contested by unrelated writes, which caused 2 of 4 moves and 1 needless copy.
      node 1 wrote [0]
      node 2 wrote [0]
      node 3 wrote [1]
      node 2 read [0]

## Holds

A page is *bouncing* if it leaves about as soon as it may. Its next owner then keeps it from other
writers twice as long, up to `--hold-limit`. Reads are still served meanwhile. In
examples/bounce.txt each page moves 17 times, but about 580 times with `--hold-limit 0`, which turns
all holds off.

A node that takes a contested lock soon loses the page to nodes whose tries can only fail, and then
queues behind them just to free the lock. With `--hold-locks`, it keeps the page from other writers
until it has freed every lock that it took there during this stay. Reads are still served, and the
output shows only the ordinary hold. With `--max-delay 1 --repeat 0`, examples/contest.txt ends at
tick 740 without the option, and at tick 262 with it.

That's useful when several nodes want one lock at once, and each keeps it for longer than a few
messages take. It delays writes to the page's other cells, so give such a lock a page of its own.

**`--hold-limit` ends this hold too,** so that a lock that's never freed can't keep a writer waiting
for ever. The limit counts from the page's arrival, and not from the lock. So the option does
nothing for a node that has already had the page that long, or whose ordinary hold is at the limit.
Set the limit above the longest stay that you want to protect. With a limit of 20, the 30-tick turns
of examples/contest.txt end at tick 829.

## What is proved and what is only tested

It's proved that the nodes never read a stale value, lose a page or apply a write twice. That every
request finishes is only tested, and so are the simulator and all that it prints. Below, an
*operation* is one read or write, and an await or a lock is a series of them.

**These are proved** for each page, with any number of nodes, and with any order of delays, repeats,
losses and reboots:

- A read returns the latest completed write, or 0 if there's none. A write happens only when no
  other node has a readable copy of its page.
- A page never has two owners, and some node always has it saved.
- No operation takes effect twice, and an add leaves its cell's latest value plus its amount. A try
  at a lock succeeds just when its cell holds 0.
- Given the results of its operations, an await ends just when it reads enough, and a lock just when
  a try succeeds.
- Writers in a page's queue get it in order, and none drops out. No node drops a request that's
  still wanted, unless it judges that the request has been dealt with. An unfinished operation
  always has a timer running for it, and a timer that's due sends again what's unanswered.
- A page doesn't move before its hold is over, and a bouncing page's hold grows up to the limit.
  With `--hold-locks`, a lock holds its page until it's freed or the limit is reached. At the limit,
  the owner hands the page to a waiting writer in its next step, unless it's finishing its own
  write.
- No chase names a node twice. When the owner answers a read or hands the page over, it tells the
  nodes on that chase where the page is.

**The proofs have limits.** They cover one *step* at a time, in which one node starts an operation,
receives a message, wakes for a timer or reboots, and then does all that it can.

- They don't say that the steps ever add up to a finished operation, or that the simulator delivers
  the messages, runs the timers or wakes a waiting node.
- They assume that a reboot never interrupts a step or damages what was saved.
- They don't rule out running out of memory, or a panic, as when the clock or a counter overflows.

**These are checked as the program runs.** No node begins an operation while it has one running on
that page. No operation completes twice, or is unfinished at a sync or at the end. No node is called
stuck if its cell's latest value would let it go on.

**These are only tested,** by examples and on random runs, and many against a slow model:

- Every operation does complete, and every run ends. Nodes judge rightly that a request has been
  dealt with. With no reboots, an operation ends within the time that rule 7 of NOTES.md gives.
- Each node does just what its lines call for, and a waiting node reads again at just the right
  tick.
- A bouncing page's hold doubles, a quiet stay ends it, and the page leaves at just the tick when
  its hold ends.
- The copies, hints and answers that a node sends are passed along. A printed chase is the path that
  the operation's own request took, and the next chase is shorter for it.
- The options reach the nodes and the network. Messages are delayed, repeated and sent again as they
  should be, and a reboot loses just what it should.
- A line doesn't get slower for all the pages and nodes that were used before it, though it pays for
  its own hops and invalidations. Memory doesn't grow with the length of an outage.
- Scripts are read rightly, and the printed lines and the summary are right, including which pages
  are contested.

The exact claims are on `Cluster` and `Cluster.step` in src/cluster.stet, on `Frame.receive` and
`Frame.act` in src/node.stet, and on `Wait.advance` in src/waits.stet.

## Finding your way in the code

NOTES.md has the rules that must always hold, and the finer ones that this page leaves out. To check
a change, run `stet prove --thorough` and then `stet test --thorough --scripts`.

- src/node.stet has the rules that one node follows for one page. src/receive_terms.stet and
  src/act_terms.stet spell out its claims.
- src/cluster.stet joins the nodes of one page. src/coherence.stet says why they're safe,
  src/circles.stet why no chase goes round in circles, src/requests.stet why no waiting request is
  forgotten, and src/pursuit.stet why a request reaches the page. Their lemmas are in src/proofs/.
- src/script.stet reads a script, and src/simulation.stet chooses when things happen. src/waits.stet
  makes awaits and locks out of operations.
- src/report.stet prints the run, and src/contention.stet finds the contested pages.
- A page shares its cells, its queue and its records with its copies, through src/shared_map.stet
  and src/shared_queue.stet. So a move costs about the same however many nodes have used the page.
- Each module's tests are beside it. src/runs/ has tests of whole runs, with a file for each
  subject, and test/ runs the built program on large scripts.
