#!/bin/sh
# Checks what the built program prints for large and extreme scripts.
set -eu
. "$(dirname "$0")/helpers.sh"

# 200,000 operations by 16 nodes, through 400 reboots. Each read is checked against the writes
# that were printed before it.
awk 'BEGIN {
  srand(1)
  print "nodes 16 pages 8 page-size 8"
  for (i = 1; i <= 100000; i++) {
    print int(rand() * 16), "write", int(rand() * 64), i
    print int(rand() * 16), "read", int(rand() * 64)
  }
  for (i = 0; i < 400; i++) print i % 16, "reboot at", int(rand() * 300000), "for", int(rand() * 200)
}' > busy
"$PROGRAM" busy --repeat 30 > out
expect_text '100,000 reads and 100,000 writes'
awk '$4 == "writes" { memory[$5] = $7 + 0 }
     $4 == "reads" && $7 + 0 != memory[$5] + 0 { print "stale read: " $0; exit 1 }' out

# A chain of 300 guesses, on a network that repeats every message.
awk 'BEGIN {
  print "nodes 301 pages 1 page-size 1"
  for (i = 1; i <= 300; i++) print i, "write 0", i "\nsync"
  print "1 read 0"
}' > chain
"$PROGRAM" chain --repeat 100 > out
expect_text 'node 1 reads [0] = 300'
expect_text 'chase 299: 1 > 2 > 3'

# 99 busy writers pass a page round as fast as a request can follow it, and node 0 joins in late.
awk 'BEGIN {
  print "nodes 100 pages 1 page-size 100"
  for (i = 1; i < 100; i++) print i, "write", i, "1 times 300"
  print "0 wait 500\n0 read 0\n0 wait 500\n0 write 0 9"
}' > crowd
"$PROGRAM" crowd --hold-limit 0 --max-delay 1 > out
expect_text '1 read and 29,701 writes'
awk '{ gsub(",", "") }
     $8 == "after" && $9 + 0 > 100 * 8 { print "too slow: " $0; exit 1 }
     $11 == "chase" {
       split("", seen)
       for (i = 13; i <= NF; i += 2) if (seen[$i]++) { print "circle: " $0; exit 1 }
     }' out

# 16 nodes each take 1,000 turns under one lock, through 400 reboots, and then meet at a barrier.
awk 'BEGIN {
  srand(3)
  print "nodes 16 pages 2 page-size 2"
  for (i = 0; i < 16000; i++) print i % 16, "lock 0\n" i % 16, "add 2 1\n" i % 16, "write 0 0"
  for (i = 0; i < 16; i++) print i, "await 2 16000"
  for (i = 0; i < 400; i++) print i % 16, "reboot at", int(rand() * 300000), "for", int(rand() * 200)
}' > turns
for option in '' --hold-locks; do
  "$PROGRAM" turns --repeat 30 $option > out
  expect_text '[2]=16000'
  awk '$4 == "locks" { if (holder != "") { print "two holders: " $0; exit 1 }; holder = $3 }
       $4 == "adds" && $3 != holder { print "not the holder: " $0; exit 1 }
       $4 == "writes" { holder = "" }' out
done

# A lock that's never freed holds its page for the greatest limit, and no longer.
printf 'nodes 2 pages 1 page-size 2\n0 lock 0\nsync\n1 write 1 7\n' > unfreed
expect_quick unfreed '1 read and 2 writes by tick 1000000001.' \
  --hold-locks --hold-limit 1000000000 --max-delay 1

# 10,000 nodes wait so long for one flag that their total doesn't fit in 64 bits.
awk 'BEGIN {
  print "nodes 10001 pages 1 page-size 1"
  for (i = 1; i <= 10000; i++) print i, "await 0 1"
  for (i = 1; i <= 1000000; i++) print "0 wait 1000000000"
  print "0 add 0 1"
}' > flag
expect_quick flag '20,000 reads and 1 write'
expect_text '   0  10000  20000             0  10000000000000'

# 50,000 nodes are stuck.
awk 'BEGIN {
  print "nodes 50000 pages 50000 page-size 1"
  for (i = 49999; i >= 0; i--) print i, "await", (i + 1) % 50000, 1
}' > stuck
status=0
"$PROGRAM" stuck > out || status=$?
[ "$status" -eq 4 ] || fail "expected exit code 4, but got $status"
[ "$(grep -c ' is stuck ' out)" -eq 50000 ] || fail "expected 50,000 stuck nodes"
expect_text 'Node 49999 is stuck at line 2, waiting on [0] = 0.'

# Every number at its limit.
cat > extreme <<'END'
nodes 9223372036854775807 pages 1 page-size 9223372036854775807
0 reboot at 1000000000 for 1000000000
9223372036854775806 write 9223372036854775806 -9223372036854775808 times 100
1 write 0 9223372036854775807 times 100
sync
2 read 9223372036854775806
2 add 9223372036854775806 -9223372036854775808
9223372036854775806 lock 9223372036854775806
3 await 9223372036854775806 9223372036854775807
END
for option in '' --hold-locks; do
  "$PROGRAM" extreme --max-delay 1000000000 --hold-limit 1000000000 $option > out
  expect_text 'node 2 reads [9223372036854775806] = -9223372036854775808'
  expect_text 'node 9223372036854775806 locks [9223372036854775806] = 9223372036854775807'
  expect_text 'node 3 reads [9223372036854775806] = 9223372036854775807'
done

# Output that can't be written is an error.
if [ -w /dev/full ]; then
  status=0
  "$PROGRAM" extreme > /dev/full 2> out || status=$?
  [ "$status" -eq 3 ] || fail "expected exit code 3, but got $status"
  expect_text 'pages: output was lost'
fi
