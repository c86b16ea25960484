#!/bin/sh
# The same crowd, where each call names up to three locks in any order, in one folder and then in two.
set -e
export LONGEST_LIST=3
mkdir one two
(cd one; "$(dirname "$0")/crowd.py" 3)
(cd two; "$(dirname "$0")/crowd.py" 4 x y)
