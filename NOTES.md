# Notes

## Open questions about the spec
- **How few bounces make a throw?** The spec doesn't say. With one or two, any rings at all could be
  passed off as throws, and straight lines and shorter hops would never matter. So a throw needs three.
- **Are "earlier bounces" compared across stones?** The picture doesn't say which stone was thrown
  first, so rings are only compared along one stone's path.
- **When has a bounce been "found"?** The widest reading is taken: once the player has put a ring on
  its cell, even one of the wrong size, and even if they took it back later.

## Rules that must always hold
1. Every height that I'm shown is the exact sum of the rings that pass through that cell.
2. Every stone, hidden or mine, travels straight, with each hop shorter and each ring narrower than
   the one before. No throw that does so is refused.
3. I win exactly when my throws reproduce the picture, whether or not they're the hidden ones.
4. Every pond can be won, and none is won before I start.
5. A hint never reveals a bounce that I've already found, and never lies.
6. A line that's refused changes nothing.
