# Node 1 takes page 0, others read it, and node 2 writes while node 1 is down.
nodes 3 pages 2 page-size 4

1 write 0 42
sync
0 read 0
2 read 0
sync
1 reboot at 0 for 15
2 write 1 7
sync
0 read 1
