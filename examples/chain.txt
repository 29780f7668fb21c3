# The page visits nodes 1 to 5, each of which only learns who came next.
nodes 6 pages 1 page-size 4

1 write 0 1
sync
2 write 0 2
sync
3 write 0 3
sync
4 write 0 4
sync
5 write 0 5
sync

# Node 1 chases it down the whole chain. That shortens the chain for node 2.
1 read 0
sync
2 read 0
