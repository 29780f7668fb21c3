#!/bin/sh
# Runs the built program on scripts that would take minutes if a step paid for all that came before
# it. These are rules 11 and 12 of NOTES.md.
set -eu
. "$(dirname "$0")/helpers.sh"

# Two reads wait out the longest outage. Each asks 48,800 times, and is sent one copy.
awk 'BEGIN {
  print "nodes 4 pages 1 page-size 512"
  for (i = 0; i < 512; i++) print "0 write", i, 1
  print "sync\n1 read 0\nsync\n1 reboot at 0 for 1000000000\n0 write 0 2\n2 read 0\n3 read 0"
}' > outage
expect_quick outage '3 reads and 513 writes'
copies=$("$PROGRAM" outage --repeat 0 --show messages | grep -c 'copy of version')
[ "$copies" -eq 3 ] || fail "expected 3 copies, but got $copies"

# A large page is sent 244,000 times to a node that's down.
awk 'BEGIN {
  print "nodes 2 pages 1 page-size 65536"
  for (i = 0; i < 65536; i++) print "0 write", i, 1
  print "sync\n1 write 0 2\n1 reboot at 1 for 1000000000"
}' > resent
expect_quick resent '244,162 messages' --max-delay 1 --repeat 0

# Two nodes take turns to write, after 50,000 others.
awk 'BEGIN {
  print "nodes 50000 pages 1 page-size 1"
  for (i = 0; i < 50000; i++) print i, "write 0 1\nsync\n0 write 0 1\nsync"
  for (i = 0; i < 50000; i++) print "1 write 0 1\nsync\n2 write 0 2\nsync"
}' > writers
expect_quick writers '0 reads and 200,000 writes'

# 50,000 writers queue for one page.
awk 'BEGIN {
  print "nodes 50000 pages 1 page-size 1"
  for (i = 0; i < 50000; i++) print i, "add 0 1"
}' > queue
expect_quick queue '[0]=50000'

# A page is busy, after 100,000 nodes have read it.
awk 'BEGIN {
  print "nodes 100000 pages 1 page-size 1"
  for (i = 0; i < 100000; i++) print i, "read 0\nsync\n0 write 0 0\nsync"
  print "1 add 0 1 times 150000\n2 add 0 1 times 150000\n3 await 0 300000"
}' > readers
expect_quick readers '[0]=300000' --hold-limit 0

# However 100,000 nodes have used a page, no kind of line is slower for it. Nor is the longest
# outage of the node that the page is going to. Takes the lines that each node N ran, and any
# options. Nodes 1 to 5 come in new, as an old guess would cost them a real hop for each node since.
expect_quick_after() {
  past=$1
  shift
  awk -v past="$past" 'BEGIN {
    print "nodes 100000 pages 1 page-size 100000"
    count = split(past, parts, "N")
    for (i = 6; i < 100000; i++) {
      lines = parts[1]
      for (j = 2; j <= count; j++) lines = lines i parts[j]
      print lines
    }
    print "sync\n1 read 0\nsync\n1 write 0 0\n1 reboot at 1 for 1000000000"
    for (i = 1; i <= 10000; i++) {
      print "sync\n1 write 1 1 times 10\n2 add 2 1 times 10\n3 read 1\n4 await 2", 10 * i
      print "5 lock 0\n5 write 0 0\n3 reboot at 5 for 1"
    }
  }' > "after $past"
  expect_quick "after $past" '[2]=100000' "$@"
}

expect_quick_after 'N write 0 0\nsync\n0 write 0 0\nsync' --hold-limit 0
expect_quick_after 'N write N 0\nsync\n0 write 0 0\nsync' --hold-limit 0
expect_quick_after 'N read 0\nsync\n0 write 0 0\nsync' --hold-limit 0
expect_quick_after 'N read N' --hold-limit 0 --max-delay 1
expect_quick_after 'N add N 0' --hold-locks

# No kind of line gets slower for all the pages and nodes that were used before it. Each is run
# 50,000 times after 50,000 of both.
for lines in sync '1 wait 1' '1 write 0 1;2 write 0 2' '1 read 0;2 write 0 2' '1 reboot at 0 for 1' \
  '1 await 0 0;2 add 0 1' '1 lock 0;1 write 0 0;2 lock 0;2 write 0 0'; do
  awk -v lines="$lines" 'BEGIN {
    print "nodes 50001 pages 50001 page-size 1"
    for (i = 1; i <= 50000; i++) print i, "write", i, "1\n1 read", i
    gsub(";", "\n", lines)
    for (i = 1; i <= 50000; i++) print "sync\n" lines
  }' > "many of '$lines'"
  expect_quick "many of '$lines'" ' reads and '
done

# Four nodes work all over a large array, through 20,000 reboots.
awk 'BEGIN {
  srand(2)
  print "nodes 4 pages 50000 page-size 4"
  for (i = 1; i <= 20000; i++) {
    for (j = 0; j < 3; j++) {
      print int(rand() * 4), "write", int(rand() * 200000), i
      print int(rand() * 4), "read", int(rand() * 200000)
    }
    print i % 4, "reboot at", int(rand() * 20), "for", int(rand() * 20) "\nsync"
  }
}' > soak
expect_quick soak '60,000 reads and 60,000 writes'

# One node holds a page for 300,000 locks at once, and a writer waits until it has freed the last.
awk 'BEGIN {
  print "nodes 2 pages 1 page-size 300000"
  for (i = 0; i < 300000; i++) print "0 lock", i
  for (i = 0; i < 300000; i++) print "0 write", i, 0
  print "1 wait 5\n1 write 0 7"
}' > locks
expect_quick locks '300,000 reads and 600,001 writes by tick 900000.' \
  --hold-locks --hold-limit 1000000000 --max-delay 1
