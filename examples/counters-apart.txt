nodes 2 pages 2 page-size 1   # Each cell has a page of its own.
0 add 0 1                     # Node 0 adds 1 to cell 0,
1 add 1 1                     # while node 1 adds 1 to cell 1.
sync                          # Both finish before either goes on.
0 add 0 1
1 add 1 1
