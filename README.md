# Read the Ripples

A terminal puzzle: work out where skipped stones bounced from one frozen picture of their rings.
