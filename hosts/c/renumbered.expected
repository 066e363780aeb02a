line 1
line 2
line 3
line 4
moved 3
line 2 is now line 5
line 3 is now line 6
line 4 is now line 7
Road order at 5000 m of leg 1 (incomplete)
place  team     time  gained
    1     1  0:15:00       -
    2     3  0:18:00       -
    -     2  unknown       -
moved 2
line 6 is now line 8
line 7 is now line 9
