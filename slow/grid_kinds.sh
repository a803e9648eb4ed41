#!/bin/sh
# Times a grid of each kind in an optimized build. Run it from the package's folder.
exec test/speed.sh slow/grid_kinds.stet
