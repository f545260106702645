#!/bin/sh
# The widest run that's allowed, and the widest of those with the most records. Each output has
# 3,000,000 cells. They take minutes, so the gate leaves them out. Run this from the project's top.
set -e
stet build
SITE=site/tmp/site test/longest-run.py 30000 100
SITE=site/tmp/site test/longest-run.py 50000 60
SITE=site/tmp/site test/fixed-width.py 30000 100
