#!/bin/sh
# One seller floods the built server, and the agent still has to be able to run the market.
exec python3 "$(dirname "$0")/flood/flood.py" "$PROGRAM"
