#!/bin/sh
# Runs the built program, $PROGRAM, from a real shell in tmux, for what the simulated terminal lacks:
# job control, writes that block, and the echo of keys.
set -eu

if ! command -v tmux > /dev/null || ! command -v bash > /dev/null; then
  echo 'needs tmux and bash' > "$SKIP_FILE"
  exit 0
fi

export LC_ALL=C.UTF-8
ln -s "$PROGRAM" anvil
term() { tmux -u -f /dev/null -S tmux.socket "$@"; }
trap 'term kill-server' EXIT

# Begins a case, in a new window of 80 by 24.
open() {
  window=$1
  term new-session -d -s "$window" -x 80 -y 24 "HISTFILE= PS1='$ ' timeout --foreground 100 bash --norc"
  await '^\$'
}

press() { term send-keys -t "$window" "$@"; }

# The window and its scrollback.
seen() { term capture-pane -t "$window" -p -S -; }

refuse() {
  seen >&2
  echo "$window: $1" >&2
  exit 1
}

# Waits for a line that matches.
await() {
  for _ in $(seq 600); do
    if seen | grep -q "$1"; then return; fi
    sleep 0.05
  done

  refuse "never showed $1"
}

# Fails unless the lines of this file are there, whole and in a run.
shows() {
  case "$(seen)" in
    *"$(cat "$1")"*) ;;
    *) refuse "doesn't show $1" ;;
  esac
}

has_titles() { test "$(seen | grep -c 'ANVIL · SPRING')" = "$1" || refuse "doesn't have $1 titles"; }

./anvil --packets --springs 1 OooO.Oo.O > spring_1
./anvil --packets --springs 24 O > spring_24

# Ctrl-S holds up the program's next write, so that Ctrl-Z comes after it has chosen to go back.
for held in false true; do
  open "held_$held"
  press './anvil --tempo 400 --springs 1 OooO.Oo.O' Enter
  await 'She taps a phrase'
  if $held; then press C-s; sleep 0.5; fi
  press C-z
  await Stopped
  press './anvil --packets --springs 24 O; fg; echo "exit $?"' Enter
  await '^exit 0'
  shows spring_24
  shows spring_1
  has_titles 3
done

./anvil --packets --springs 1-2 Oo. > springs
{ echo 'O o .'; cat springs; } > typed

open keys
press './anvil --tempo 300 --springs 1-2; echo "exit $?"' Enter
await 'Type the first rhythm'
press 'O o .' C-d C-d
await 'NEXT SPRING'
press Space Down
await 'exit 0'
shows typed
has_titles 2
