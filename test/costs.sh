#!/bin/sh
# Runs the built program, $PROGRAM, on scripts that would take minutes if a step paid for its page's
# whole past. It starts in an empty folder.
set -eu

failed=0

# Takes a script that needs a second or two, some text from its summary, and any options. The limit
# is on processor time, so a busy machine is fine.
expect_quick() {
  script=$1 text=$2
  shift 2
  if ! (ulimit -t 20; exec "$PROGRAM" "$script" "$@" --show summary > out); then
    echo "'$script' failed or was slow"
    failed=1
  elif ! grep -qF -- "$text" out; then
    echo "'$script' should print '$text', but got: $(head -n 2 out)"
    failed=1
  fi
}

# A large page is sent 244,000 times to a node that's down.
awk 'BEGIN {
  print "nodes 2 pages 1 page-size 65536"
  for (i = 0; i < 65536; i++) print "0 write", i, 1
  print "sync\n1 write 0 2\n1 reboot at 1 for 1000000000"
}' > resent
expect_quick resent '244,162 messages' --max-delay 1 --repeat 0

# Two nodes take turns to write, after 50,000 others.
awk 'BEGIN {
  print "nodes 50000 pages 1 page-size 1"
  for (i = 0; i < 50000; i++) print i, "write 0 1\nsync\n0 write 0 1\nsync"
  for (i = 0; i < 50000; i++) print "1 write 0 1\nsync\n2 write 0 2\nsync"
}' > writers
expect_quick writers '0 reads and 200,000 writes'

# 50,000 writers queue for one page.
awk 'BEGIN {
  print "nodes 50000 pages 1 page-size 1"
  for (i = 0; i < 50000; i++) print i, "add 0 1"
}' > queue
expect_quick queue '[0]=50000'

# A page is busy, after 100,000 nodes have read it.
awk 'BEGIN {
  print "nodes 100000 pages 1 page-size 1"
  for (i = 0; i < 100000; i++) print i, "read 0\nsync\n0 write 0 0\nsync"
  print "1 add 0 1 times 150000\n2 add 0 1 times 150000\n3 await 0 300000"
}' > readers
expect_quick readers '[0]=300000' --hold-limit 0

exit $failed
