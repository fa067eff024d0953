#!/bin/sh
# Checks that long messages don't make a backlog slower to clear.
set -eu
. "$(dirname "$0")/quick"

# This is README.md's backlog with a page of text in each message, cut to half its size.
expect_quick 'a backlog of long messages' <<END
hosts a b
link a b
at 0s randomly drop 3%
at 1s every 1s until 50000s write a $(printf %02000d 0)
at 2d every 1h call a b
end 200d
END
