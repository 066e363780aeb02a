# A timekeeper who knows a line's number only from what the console has printed. After any mix of
# entries, corrections and shifts, withdrawing that number has to remove just the time that's meant.

function fail(why) {
  print "timekeeper: " why ", after:"
  system("cat " session)
  exit 1
}

# Replays the session with one more command. Puts its answer in `answer`, and returns its size.
function type(command,    replay, text, count, size) {
  print command >> session
  close(session)
  replay = console " < " session
  while ((replay | getline text) > 0) if (++count > printed) answer[++size] = text
  close(replay)
  printed = count
  return size
}

# Each team has three slots, for a time on leg 3, and its first arrival and group start.
function team_of(slot) { return int(slot / 3) + 1 }

function entry_for(slot) {
  if (slot % 3 == 0) return "time " team_of(slot) " 3 5000 90:00"
  if (slot % 3 == 1) return "time " team_of(slot) " 1 10000 40:00"
  return "group 2 30:00 " team_of(slot)
}

function write(slot,    words) {
  type((line[slot] ? "correct " line[slot] " " : "") entry_for(slot))
  split(answer[1], words)
  line[slot] = words[2] + 0
}

function shift(checkpoint, amount,    size, at, words, last, slot) {
  size = type("shift " checkpoint " " amount)
  if (size == 1 && answer[1] ~ /^\? /) return
  if (answer[1] != "moved " (size - 1)) fail("the shift didn't list each line that it moved")
  for (at = 2; at <= size; at++) {
    split(answer[at], words)
    if (words[2] <= last) fail("the old numbers are out of order")
    last = words[2] + 0
    for (slot = 0; slot < slots && line[slot] != last; slot++) {}
    if (slot == slots) fail("line " last " didn't stand")
    line[slot] = words[6] + 0
  }
}

# Withdraws a time on leg 3, which no flag at the first exchange can put in dispute.
function withdraw(slot,    size, at, words) {
  type("withdraw " line[slot])
  line[slot] = 0
  size = type("show road 3 5000")
  if (size != 2 + teams) fail("the road order wasn't shown")
  for (at = 3; at <= size; at++) {
    split(answer[at], words)
    if ((words[3] == "unknown") != (line[(words[2] - 1) * 3] == 0)) fail("the wrong time went")
  }
}

BEGIN {
  teams = 3
  slots = 3 * teams
  split("+0:02 -0:03 +0:00", amounts)
  for (seed = 1; seed <= 20; seed++) {
    srand(seed)
    printf "" > session
    close(session)
    printed = 0
    for (slot = 0; slot < slots; slot++) line[slot] = 0
    type("race " teams " 10000 10000 10000")
    for (step = 0; step < 40; step++) {
      slot = int(rand() * slots)
      if (rand() < 0.3) shift(rand() < 0.5 ? "3 5000" : "1 10000", amounts[1 + int(rand() * 3)])
      else if (slot % 3 == 0 && line[slot] && rand() < 0.5) withdraw(slot)
      else write(slot)
    }
  }
}
