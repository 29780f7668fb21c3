#!/bin/sh
# Runs the built program, $PROGRAM, on scripts that would take minutes if a step paid for its page's
# whole past. It starts in an empty folder.
set -eu

failed=0

# Takes a script that needs a second or two, some text from its summary, and any options. The limit
# is on processor time, so a busy machine is fine.
expect_quick() {
  script=$1 text=$2
  shift 2
  if ! (ulimit -t 20; exec "$PROGRAM" "$script" "$@" --show summary > out); then
    printf '%s failed or was slow\n' "$script"
    failed=1
  elif ! grep -qF -- "$text" out; then
    printf '%s should print %s\n' "$script" "$text"
    failed=1
  fi
}

# Two reads wait out the longest outage. Each asks 48,800 times, and is sent one copy.
awk 'BEGIN {
  print "nodes 4 pages 1 page-size 512"
  for (i = 0; i < 512; i++) print "0 write", i, 1
  print "sync\n1 read 0\nsync\n1 reboot at 0 for 1000000000\n0 write 0 2\n2 read 0\n3 read 0"
}' > outage
expect_quick outage '3 reads and 513 writes'
copies=$("$PROGRAM" outage --repeat 0 --show messages | grep -c 'copy of version')
[ "$copies" -eq 3 ] || { echo "expected 3 copies, but got $copies"; failed=1; }

# A large page is sent 244,000 times to a node that's down.
awk 'BEGIN {
  print "nodes 2 pages 1 page-size 65536"
  for (i = 0; i < 65536; i++) print "0 write", i, 1
  print "sync\n1 write 0 2\n1 reboot at 1 for 1000000000"
}' > resent
expect_quick resent '244,162 messages' --max-delay 1 --repeat 0

# Two nodes take turns to write, after 50,000 others.
awk 'BEGIN {
  print "nodes 50000 pages 1 page-size 1"
  for (i = 0; i < 50000; i++) print i, "write 0 1\nsync\n0 write 0 1\nsync"
  for (i = 0; i < 50000; i++) print "1 write 0 1\nsync\n2 write 0 2\nsync"
}' > writers
expect_quick writers '0 reads and 200,000 writes'

# 50,000 writers queue for one page.
awk 'BEGIN {
  print "nodes 50000 pages 1 page-size 1"
  for (i = 0; i < 50000; i++) print i, "add 0 1"
}' > queue
expect_quick queue '[0]=50000'

# A page is busy, after 100,000 nodes have read it.
awk 'BEGIN {
  print "nodes 100000 pages 1 page-size 1"
  for (i = 0; i < 100000; i++) print i, "read 0\nsync\n0 write 0 0\nsync"
  print "1 add 0 1 times 150000\n2 add 0 1 times 150000\n3 await 0 300000"
}' > readers
expect_quick readers '[0]=300000' --hold-limit 0

# However 100,000 nodes have used a page, no kind of line is slower for it. Nor is the longest
# outage of the node that the page is going to. Takes the lines that each node N ran, and any
# options. Nodes 1 to 5 come in new, as an old guess would cost them a real hop for each node since.
expect_quick_after() {
  past=$1
  shift
  awk -v past="$past" 'BEGIN {
    print "nodes 100000 pages 1 page-size 100000"
    count = split(past, parts, "N")
    for (i = 6; i < 100000; i++) {
      lines = parts[1]
      for (j = 2; j <= count; j++) lines = lines i parts[j]
      print lines
    }
    print "sync\n1 read 0\nsync\n1 write 0 0\n1 reboot at 1 for 1000000000"
    for (i = 1; i <= 10000; i++) {
      print "sync\n1 write 1 1 times 10\n2 add 2 1 times 10\n3 read 1\n4 await 2", 10 * i
      print "5 lock 0\n5 write 0 0\n3 reboot at 5 for 1"
    }
  }' > "after $past"
  expect_quick "after $past" '[2]=100000' "$@"
}

expect_quick_after 'N write 0 0\nsync\n0 write 0 0\nsync' --hold-limit 0
expect_quick_after 'N write N 0\nsync\n0 write 0 0\nsync' --hold-limit 0
expect_quick_after 'N read 0\nsync\n0 write 0 0\nsync' --hold-limit 0
expect_quick_after 'N read N' --hold-limit 0 --max-delay 1
expect_quick_after 'N add N 0' --hold-locks

exit $failed
