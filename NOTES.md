# Notes

## Open questions about the spec
- **Does a join also flatten the lists inside its items?** The spec speaks of shifting items that span lines, so it doesn't. Only the chosen list changes shape, and a joined list may still cover several lines.
- **Which way does a half-wrapped list switch?** It's joined if no two of its items share a line, and split otherwise.
- **Is the indentation in a block comment part of an item's contents?** It's taken not to be, so the comment's lines move with the item. A string's lines never move.

## Rules that must always hold
1. My items keep their order and contents. Only the space between tokens changes, and the trailing comma.
2. Nothing outside the list changes.
3. A join never puts code behind a line comment. It's refused instead.
4. If I declare that a one-item list's trailing comma has a meaning, it's never added or removed.
5. My cursor stays on its token, and in the same list, so the same command switches it back.
6. A list that can't be read, because something in it isn't closed, is refused and not guessed at.
