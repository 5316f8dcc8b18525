# Ends a shell that saw a stage crash with the crash's code, unless it's ending with 0, or with a
# code that fails the run anyway.
_race_end() {
  case ${_race_crash-}:$1:$BASHPID in
    :* | *:0:*) ;;
    *:$$) [[ $_race_allowed != *,$1,* ]] || exit "$_race_crash" ;;
    *) exit "$_race_crash" ;;
  esac
}

# Takes the codes of a pipeline's stages, and then $_, which it would otherwise change. After a crash
# it takes back the EXIT trap, in case the line has set its own.
_race_note() {
  (($# > 2)) || return 0
  while (($# > 1)); do
    [[ $_race_crashes != *,$1,* ]] || { _race_crash=$1; trap "$_race_on_exit" EXIT; }
    shift
  done
}

_race_on_exit='_race_note "${PIPESTATUS[@]}" "$?"; _race_end "$_"'
_race_shell=$$
trap "$_race_on_exit" EXIT

# Functions and subshells inherit this trap, but each subshell needs the one above set again.
set -ET
trap 'case ${PIPESTATUS[@]} in *1[2-9][0-9]*) _race_note "${PIPESTATUS[@]}" "$_"; esac
  ((_race_shell == BASHPID)) || { _race_shell=$BASHPID; trap "$_race_on_exit" EXIT; }' $_race_events
