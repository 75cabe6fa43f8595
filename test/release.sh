#!/bin/sh
# Releases the game that proves the most of the package's claims. slow/release.sh has the others.
exec slow/release.sh slow_every_call
