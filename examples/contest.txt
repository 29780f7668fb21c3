# Eight nodes each keep one lock for 30 ticks. Run it with and without --hold-locks.
nodes 9 pages 1 page-size 1

1 lock 0
1 wait 30
1 write 0 0

2 lock 0
2 wait 30
2 write 0 0

3 lock 0
3 wait 30
3 write 0 0

4 lock 0
4 wait 30
4 write 0 0

5 lock 0
5 wait 30
5 write 0 0

6 lock 0
6 wait 30
6 write 0 0

7 lock 0
7 wait 30
7 write 0 0

8 lock 0
8 wait 30
8 write 0 0
