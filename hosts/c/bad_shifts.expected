line 1
? there's no such leg
? the distance is out of range
? there are no times at that checkpoint
? the distance is out of range
? a shift can't be zero
? a shift can't be zero
? a time can't be negative
? a time can't go past the clock's limit
? expected a time with a sign, such as +0:20 or -0:20
? expected a time with a sign, such as +0:20 or -0:20
? expected a time with a sign, such as +0:20 or -0:20
? expected a time, such as 15:07 or 1:02:30
? expected a time, such as 15:07 or 1:02:30
? expected a time, such as 15:07 or 1:02:30
? too many words
? expected a number
Road order at 5000 m of leg 1 (incomplete)
place  team     time  gained
    1     1  0:15:00       -
    -     2  unknown       -
    -     3  unknown       -
