#!/bin/sh
# Checks each kind of text, shape and state on the page in both high-contrast themes. It takes a few
# minutes, so run it by hand after a change to the look.
set -e
cd "$(dirname "$0")/.."
stet build
SITE=site/tmp/site EVERY_PART=1 test/forced_colors.mjs
