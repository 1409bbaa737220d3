# Notes

## Open questions
- **Is a site dimmed as a whole, or server by server?** Each server gets its own modes, so a healthy
  one loses nothing, and each change is measured on the server that made it. Visitors behind a load
  balancer may therefore see a feature on one page and not on the next.
- **May an essential feature run in a cheaper mode?** Yes. The spec only says that it's never off.
- **How much more is one rank worth than the next?** The last feature is worth 1, the one above it
  2, and so on. So one dear feature may go in place of several lesser ones.
- **Who does what?** The blogger owns the site, and she alone ranks features and marks them
  essential. She may also do whatever her maintainers may.

## Rules that must always hold
1. A feature that I marked essential is never switched off.
2. No feature stays on while something that it needs is off.
3. A restoration that brings the overload back is reversed.
4. After that, the wait before it's tried again grows, but never past the limit that I set.
5. Features come back one at a time, and never while the server is overloaded.
6. An overloaded server gets the relief that it needs, and I lose little for it.
7. Nobody else can see or change my site.
