#!/bin/sh
# The same crowd, with its locks in three folders, so that no ranking keeps it from crossing them.
exec "$(dirname "$0")/crowd.py" 1 locks vendor tools
