#!/bin/sh
# The built server refuses a JOIN_CODE of under 16 characters, and hasn't made its data folder.
# The last one has 15 characters, in 18 bytes.
for code in soup '' soup-and-bread- crème-brûlée-27; do
  said=$(JOIN_CODE=$code DATA=data timeout 10 "$PROGRAM" 2>&1)
  status=$?
  fail() { echo "with '$code', $1: $said" >&2; exit 1; }

  [ $status -eq 2 ] || fail "it exited with $status"
  case $said in *'JOIN_CODE: must have at least 16 characters'*) ;; *) fail "it didn't say why" ;; esac
  [ -z "$code" ] || case $said in *"$code"*) fail "it showed the code" ;; esac
  [ ! -e data ] || fail "it made its data folder"
done
