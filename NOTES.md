# Notes

## Rules that must always hold
1. My items keep their order and contents. Only the space between tokens changes, and the trailing comma.
2. Nothing outside the list changes.
3. Code is never put behind a line comment. A join is refused instead, and a fit splits the lists around the comment.
4. If I declare that a one-item list's trailing comma has a meaning, it's never added or removed, even where a declared marker gives that item separators of its own.
5. My cursor stays on its token, and in the same list, so the same command switches it back.
6. A list that can't be read, because something in it isn't closed, is refused and not guessed at.
7. I can add the package to a program of my own as the README says, and its example runs as shown.
8. All that the README calls proved is proved of the calls that I make.
9. Nothing inside a string that I declared ever changes, whatever its kind.
10. A split or a fit never adds a trailing separator to a list that I've barred from one.
11. A line break inside an item is never removed, unless it's by a fit and I've declared it to be only space.
12. Fitting again at the new cursor, with the same settings, changes nothing.
13. Letting a trailing separator hold its list open changes nothing outside the chosen list, and only a fit that asks for it is affected.
14. A block comment that ends its item's line is never joined to the next item. A join is refused instead, and a fit splits the lists around the comment.

In a fit, the rules about items, strings, comments and separators hold of the nested lists too.

## Other rules
- A join changes the shape of the chosen list alone. Lists inside its items keep theirs, so a joined list may still cover several lines.
- A toggle joins a half-wrapped list if no two of its items share a line, and otherwise splits it.
- A block comment's lines move with its item. A string's lines never move.
- Where two markers begin at one place, the longer wins, except that the expected closing bracket wins over a longer closing one, and in interpolated code over any marker. A marker never matches a part of a word, even in a string or a comment. Words are made of letters, digits and `_`.
- A marker that a quote has to follow is looked for in the text, so it may cover several tokens that touch, or be a string's closing quote. An escaped line break is code, and isn't passed over.
- Interpolation works inside a string's inner pair, and a pair that's left open leaves its string unclosed. A `:one_character` string has no inner pair. `Syntax` refuses a pair that opens with the closing quote, or has the escape or the interpolation's opening as a marker.
- Mistakes outside the list are passed over. There, a one-line string that isn't closed ends with its line, even if a block comment is open in its interpolated code, and any closing bracket ends the innermost open list.
- A cursor in a string or a comment chooses the list around it. Lists in a string, even in its interpolated code, are never chosen.
- The outermost string's reach decides whether anything in it may run over a line. So a one-line string inside a many-line one goes on after a line comment in its own interpolated code.
- A split list's closing bracket lines up with the start of the line that it opened on, and its items are one indent deeper. A line that begins inside a string or a comment counts as part of the one before it. New lines end as that line does, with LF or CR LF.
- An item's later lines move as far as its first line's indentation does. If some of them are left of the first line, they all move together, so that the leftmost lines up with it. An item that already begins its line at the right depth is left alone.
- Some lines of an item don't move: blank ones, those after an escaped line break, and those that are left of the rest of the item and no deeper than the list's own line, such as an `#ifdef`. A closing bracket that's level with the list's line does move.
- Where an item's indentation changes from tabs to spaces or back, its lines lose what follows the part that the old and the new begin with, and gain the rest of the new. A line whose tabs and spaces are mixed with the first line's does both, or stays.
- In a join, an item that begins on such a mixed line moves as far as that line does, and has no say in how far the one before it moves.
- A split keeps blank lines between items, and a join drops them. An empty list splits onto two lines, and an empty item gets a line of its own.
- On a split, a comment at the end of a line stays there, and any other stays beside its item. A line comment inside an item doesn't stop a join, since it keeps its line break.
- A block comment stops a join only if the line break after it is outside any comment. If several comments of either kind stop one, the refusal is at the first.
- A separator that begins a line moves up to its item, unless a line comment is in the way. Otherwise the space before it is kept.
- Only a list's first declared separator is added or removed at its end, and only if the list uses no other. It's neither added nor removed after an empty item or an escaped line break. An added one goes after the block comments on its item's line, and before a line comment.
- A marker that bars a trailing separator, or may give an item separators, is looked for in the text of the list's own code, so it may cover several tokens that touch, and counts after an escape. The list's separators and any nested brackets aren't its own code.
- A space is left between two tokens that didn't touch and would otherwise make a word or a marker, as in `( * )` where `(* *)` is a comment. A comment counts as a token. Two brackets may make a comment's closing marker, as in `x[y[1]]` where `]]` closes one.
- A cursor in space that changes, or on a comma that's removed, goes to the end of the token before it. If that would be a nested list's bracket, it goes to the list's own opening bracket.
- To a fit, a list with only comments or separators in it, such as `[,]`, has no item.
- Empty items don't count when a fit asks whether a list is held open. So where a lone trailing comma is meaningful, `(a,,)` isn't. A marker such as `lambda` doesn't change the count, so `(lambda a, b: c,)` is.
- In a fit, a nested list lines up with the line that it now opens on, and all new lines end as the chosen list's line does.
- A line that a split of a nested list would leave in place, such as a label, moves with that list in a fit. It doesn't if it's left of the list's own line, or no deeper than the chosen list's. If its tabs and spaces are mixed with those of the list's own line, it changes at the end of its indentation.
- Where a fit lines up an item's lines, it does so however they mix tabs and spaces. Blank ones and those after an escaped line break stay as they are, and a block comment moves with the line that it begins on.
- When a fit looks for the widest list, it counts the space that would keep a bracket from making a marker with its neighbor, even if the two touch and get none. So where `]]` is a bracket, `[y[1]]` counts as seven columns. Otherwise a second fit could choose another list.
- When a fit chooses again because the lists that are held open have changed, it still measures my text, where two such tokens may touch. So it may join a `[y[1]]` that a second fit would have left split, for want of that one column.
- A fit to a width is refused with `would_change_tokens` if the new shape would change where a line comment begins after the list, since the line was measured without that comment. A line comment in a string's interpolated code is part of the string, and is measured.
