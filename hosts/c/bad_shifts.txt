# Every shift here is turned down, so the time stays as it was.
race 3 10000 10000
cutoff 1 behind 5:00
time 1 1 5000 15:00
shift 3 5000 +0:10
shift 1 0 +0:10
shift 1 4000 +0:10
shift 1 10001 +0:10
shift 1 5000 +0:00
shift 1 5000 -0:00
shift 1 5000 -15:01
shift 1 5000 +596523:14:07
shift 1 5000 0:10
shift 1 5000 + 0:10
shift 1 5000
shift 1 5000 +-0:10
shift 1 5000 +10
shift 1 5000 -596523:14:08
shift 1 5000 +0:10 2
shift 1 +0:10
show road 1 5000
