#!/bin/sh
# Runs the built program on wide, deep and densely linked webs.
set -eu
. "$(dirname "$0")/helpers.sh"

# 10,000 holders of one company, and one who is undecided.
awk 'BEGIN { for (i = 0; i < 10000; i++) print "P" i ",T,under 0.01%"; print "Zoe,T,25%" }' > wide
report 0 < wide
expect_lines 1 'P9999 never 0% to under 0\.01%'
expect_lines 1 '- Ask T for the exact share held by Zoe\. That could settle Zoe\.'

# With the small ones hidden, the request is near the top, and their declarations are still there.
report 0 --hide-under=0.01 < wide
expect_lines 1 'Cleared and not shown: 10000 owners with under 0\.01% each\.'
expect_lines 1 'T P9999 under 0\.01% 0% to under 0\.01% 0% to under 0\.01%'
head -12 out | grep -qxF -- '- Ask T for the exact share held by Zoe. That could settle Zoe.'

# A chain of 20,000 companies, and then the same chain closed into a circle.
awk 'BEGIN { print "C0,T,all"; for (i = 0; i < 20000; i++) print "C" i + 1 ",C" i ",all" }' > chain
{ cat chain; echo 'Ann,C20000,a quarter'; } | report 0
expect_lines 1 'Ann definitely exactly 25%'
{ cat chain; echo 'Ann,C20000,a quarter'; echo 'T,C20000,a tenth'; } | report 1
expect_lines 1 'Ann definitely 25% to 35% (see review)'

# Ten layers of ten companies, each held by all ten above it: 10^10 paths for each owner.
awk 'BEGIN {
  for (j = 0; j < 10; j++) print "L0_" j ",T,5-15%"
  for (l = 0; l < 10; l++) for (i = 0; i < 10; i++) for (j = 0; j < 10; j++)
    print "L" l + 1 "_" j ",L" l "_" i ",10%"
}' | report 0
# The least is 50% x 95%^9 x 9.5%, which is 2.99368%.
expect_lines 1 'L10_0 never 2\.9936% to 10\.5%'

# An alike name at the foot of the long chain marks the owner at its head.
{ cat chain; echo 'Ann,C20000,a quarter'; echo 'Bob,C0.,all'; } | report 1
expect_lines 1 'Ann definitely exactly 25% (see review)'

# 5,000 pairs of alike names. One of each pair is also written without its space.
awk 'BEGIN { for (i = 0; i < 5000; i++) print "P " i ",T,1/10000\nP." i ",T,1/10000\nP" i ",U,none" }' | report 1
expect_lines 1 '- Names alike: "P 4999" and "P\.4999" were counted apart, but may be one party\.'
expect_lines 1 'Read as one party: "P 4999" and "P4999"'

# Control is followed down the long chain, and round it when it's a circle.
{ cat chain; echo 'Ann,C20000,3/5'; } | report 0 --control
expect_lines 1 'Ann definitely exactly 60% exactly 100%'
{ cat chain; echo 'Ann,C20000,half'; echo 'T,C20000,a tenth'; } | report 1 --control
expect_lines 1 'Ann definitely 50% to 60% exactly 0% (see review)'

# A tree of 10,000 rounded halves, in which each of 5,001 owners may control all that's below it.
awk 'BEGIN { print "C0,T,3/10"; for (i = 1; i <= 10000; i++) print "C" i ",C" int((i - 1) / 2) ",50%" }' |
  report 0 --control
expect_lines 5001 '.* possibly .* 0% to 30%'
expect_lines 1 '- Ask C0 for the exact share held by C[12]\. That could settle .*'

# Unlisted holders may control each of 5,000 holders of one company.
awk 'BEGIN { for (i = 0; i < 5000; i++) print "C" i ",T,1/5000\nP" i ",C" i ",50%" }' | report 0 --control
expect_lines 1 '- P4999 may control C4999\.'
expect_lines 1 'Unlisted holders have 49\.5% to 50\.5%, and as one owner would control 0% to 100%, which is enough to hide another such owner\.'
