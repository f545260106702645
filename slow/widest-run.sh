#!/bin/sh
# The largest run that's allowed, 50,000 records of 100 columns. It takes minutes, so the gate
# leaves it out. Run it from the project's top.
set -e
stet build
SITE=site/tmp/site test/longest-run.py 100
