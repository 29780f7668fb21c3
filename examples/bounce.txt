# Nodes 0 and 1 write different cells of page 0, and nodes 2 and 3 the same cell of page 1.
# Compare a run that has --hold-limit 0.
nodes 4 pages 2 page-size 4

0 write 0 10 times 500
1 write 1 11 times 500
2 write 4 12 times 500
3 write 4 13 times 500
