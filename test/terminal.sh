#!/bin/sh
# Plays the built program, $PROGRAM, in tmux, for what a simulated terminal can't show.
set -eu

if ! command -v tmux > /dev/null; then
  echo "tmux isn't installed" > "$SKIP_FILE"
  exit 0
fi

term() { SHELL=/bin/sh tmux -u -f /dev/null -S ./socket "$@"; }
trap 'term kill-server' EXIT

window() { term capture-pane -p -t "$session" | sed 's/ *$//; /^$/d'; }
shows() { window | grep -q "$1"; }
shows_just() { window | cmp -s - "$1"; }
press() { term send-keys -t "$session" "$@"; }
resize() { term resize-window -t "$session" -x "$1" -y "$2"; }

soon() {
  for _ in $(seq 1200); do
    if "$@"; then return; fi
    sleep 0.1
  done

  echo "$session: gave up waiting for: $*"
  window
  exit 1
}

# Starts in a window that only just fits. After the program, `head` stands in for the shell.
start() {
  session=$1
  term new-session -d -s "$session" -x 64 -y 29 -c "$PWD" "
    unset NO_COLOR; export TERM=xterm-256color
    '$PROGRAM' --seed 1 --size 26 ${2-}; echo \$? > $session.code; head -n 1 > $session.left; sleep 60"
  soon shows 'Enter: play'
}

exits_leaving_nothing() {
  soon test -s "$session.code"
  test "$(cat "$session.code")" -eq 0
  soon "$@"
  press 'the next command' Enter
  soon test -s "$session.left"
  test "$(cat "$session.left")" = 'the next command'
}

"$PROGRAM" --seed 1 --size 26 --last --color | sed "s/$(printf '\033')[^m]*m//g; s/ *\$//" > last

# Ctrl-D starts the play, and lines are still heard after it.
start quit
press C-d
soon shows 'It rests'
press Enter
soon shows 'Enter: play'
press Enter q Enter
exits_leaving_nothing shows 'Iceberg Sampler'

start skip
press Enter e Enter q Enter
exits_leaving_nothing shows_just last

# tmux wraps the rows again as its window changes, and brings back those that had scrolled away.
start shrink
press Enter
resize 50 24
echo 'Enlarge the window to 64 columns and 29 rows.' > request
soon shows_just request
press e Enter
resize 63 29
soon shows_just request
resize 80 30
exits_leaving_nothing shows_just last

# The name is taken during play, and the report has only the window's last row to go in.
start taken '--picture berg.png'
echo mine > berg.png
press e Enter
{ cat last; echo 'iceberg: "berg.png": it already exists (No. 1, size 26)'; } > report
soon shows_just report
soon test -s taken.code
test "$(cat taken.code)" -eq 1
test "$(cat berg.png)" = mine

# The rest are typed into a shell, in a window of 80 by 24 that `seq 100` has filled.
has_title() { window | head -n 1 | grep -q 'Iceberg Sampler.*No. 1, size 21'; }
is_whole() { has_title && test "$(window | wc -l)" -eq 23; }
numbers() { term capture-pane -p -J -S - -t "$session" | sed 's/ *$//' | grep -x '[0-9][0-9]*'; }

start_in_shell() {
  session=$1
  term new-session -d -s "$session" -x 80 -y 24 -c "$PWD" \
    "unset NO_COLOR; PROGRAM='$PROGRAM' PS1='ready> ' TERM=xterm-256color sh -i"
  soon shows 'ready>'
  press "seq 100; \"\$PROGRAM\" --seed 1 ${2-}" Enter
  soon shows 'Enter: play'
}

# Plays slowly enough that a test can't reach the end.
start_to() {
  start_in_shell "$1-to-$2" '--speed 4'
  if [ "$2" = play ]; then
    press Enter
    soon shows 'It rests'
  fi
}

quits_keeping() {
  press q Enter
  soon shows 'ready>'
  numbers | diff "$1" -
}

seq 100 > hundred
for state in wait play; do
  start_to taller $state
  for rows in 60 24 60; do
    resize 80 $rows
    sleep 0.5
    soon is_whole
  done
  quits_keeping hundred

  start_to cramped $state
  resize 50 15
  soon shows 'Enlarge the window'
  resize 80 60
  soon is_whole
  quits_keeping hundred

  start_to suspended $state
  press C-z
  soon shows 'ready>'
  press 'seq 201 205' Enter
  soon shows 205
  press fg Enter
  soon is_whole
  if [ $state = wait ]; then shows 'Enter: play'; fi
  seq 201 205 | cat hundred - > all
  quits_keeping all
done

# As a window is dragged, tmux tells only four sizes a second, so frames are drawn between them.
start_to dragged play
for rows in $(seq 26 2 70) 24 70 24 70; do
  resize 80 "$rows"
  sleep 0.05
done
soon is_whole
quits_keeping hundred

# A report of two rows pushes the title out of the window, but gives its number and size.
long=Pictures/presents/iceberg-sampler-for-ann-and-bo-2027.png
mkdir -p Pictures/presents
start_in_shell long "--picture $long; echo \$? > long.code"
echo mine > $long
press e Enter
soon test -s long.code
test "$(cat long.code)" -eq 1
shows_report() { window | tr -d '\n' | grep -qF "iceberg: \"$long\": it already exists (No. 1, size 21)"; }
soon shows_report
