#!/bin/sh
# Races real commands that end with codes other than 0.
set -eu

. "$(dirname "$0")/helpers.sh"

race 2 -m 5% -w 0 'exec true' 'exec false'
expect_no_answer 'B failed every time' 'exec true' 'exec false' 5 "B $always exited with code 1."
