# Nodes 1 to 3 each take two turns under the lock at [0], and count them at [2], on another page.
# A lock isn't a queue, so try other seeds to see other orders.
nodes 4 pages 2 page-size 2

1 lock 0
1 add 2 1
1 write 0 0
1 wait 20
1 lock 0
1 add 2 1
1 write 0 0

2 lock 0
2 add 2 1
2 write 0 0
2 wait 20
2 lock 0
2 add 2 1
2 write 0 0

3 lock 0
3 add 2 1
3 write 0 0
3 wait 20
3 lock 0
3 add 2 1
3 write 0 0

# Node 0 waits until all six turns have been counted.
0 await 2 6
