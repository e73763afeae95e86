# Notes

## Rules that must always hold
1. My items keep their order and contents. Only the space between tokens changes, and the trailing comma.
2. Nothing outside the list changes.
3. A join never puts code behind a line comment. It's refused instead.
4. If I declare that a one-item list's trailing comma has a meaning, it's never added or removed.
5. My cursor stays on its token, and in the same list, so the same command switches it back.
6. A list that can't be read, because something in it isn't closed, is refused and not guessed at.
7. I can add the package to a program of my own as the README says, and its example runs as shown.
8. All that the README calls proved is proved of the calls that I make.

## Other rules
- A join changes the shape of the chosen list alone. Lists inside its items keep theirs, so a joined list may still cover several lines.
- A toggle joins a half-wrapped list if no two of its items share a line, and otherwise splits it.
- A block comment's lines move with its item. A string's lines never move.
- Where two markers begin at one place, the longer wins, except that the expected closing bracket wins over a longer closing one. A marker never matches a part of a word, even in a string or a comment. Words are made of letters, digits and `_`.
- Mistakes outside the list are passed over. There, a one-line string that isn't closed ends with its line, and any closing bracket ends the innermost open list.
- A cursor in a string or a comment chooses the list around it. Lists in a string, even in its interpolated code, are never chosen. Line comments aren't recognized in that code.
- A split list's closing bracket lines up with the start of the line that it opened on, and its items are one indent deeper. New lines end as that line does, with LF or CR LF.
- An item's later lines move as far as its first line's indentation does. Blank lines, lines that are left of the item, and lines after an escaped line break don't move.
- A split keeps blank lines between items, and a join drops them. An empty list splits onto two lines, and an empty item gets a line of its own.
- On a split, a comment at the end of a line stays there, and any other stays beside its item. A line comment inside an item doesn't stop a join, since it keeps its line break.
- A separator that begins a line moves up to its item, unless a line comment is in the way. Otherwise the space before it is kept.
- Only a list's first declared separator is added or removed at its end, and only if the list uses no other. It's neither added nor removed after an empty item or an escaped line break. An added one goes after the block comments on its item's line, and before a line comment.
- A space is left between two tokens that would otherwise make a word or a marker, as in `( *a)` where `(*` opens a comment.
- A cursor in space that changes, or on a comma that's removed, goes to the end of the token before it. If that would be a nested list's bracket, it goes to the list's own opening bracket.
