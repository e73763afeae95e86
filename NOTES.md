# Notes

## Open question
Should a join follow README.md's rule for mixed tabs and spaces without exception? Today it has one. An item that begins on another's later line moves with that one. If the earlier item's left edge is mixed with this item's first line, the lines that begin with that edge change at the edge, and not at the end of their indentation. With ⏎ for a line break, ⇥ for a tab and · for a space, a join of `··(⏎····a +⏎b, c +⏎⇥d, e +⏎····⇥x⏎··)` leaves `x` after `··⇥`, where the rule would leave it after `····⇥`. This is kept, since no answer was to change. Dropping it takes one line of `Mover.enter_joined_item`.

## Rules that must always hold
1. My items keep their order and contents, and nothing inside a string that I declared ever changes. Only the space between tokens does, and the trailing comma.
2. Nothing outside the chosen list changes, even when a trailing separator holds a list open.
3. Code is never put behind a line comment, and a block comment that ends its item's line is never joined to the next item. A join is refused instead, and a fit splits the lists around the comment.
4. If I declare that a one-item list's trailing comma has a meaning, it's never added or removed, even where a declared marker gives that item separators of its own.
5. My cursor stays on its token, and in the same list, so the same command switches it back.
6. A list that can't be read, because something in it isn't closed, is refused and not guessed at.
7. I can add the package to a program of my own as the README says, and its example runs as shown.
8. All that the README calls proved is proved of the calls that I make.
9. A split or a fit never adds a trailing separator to a list that I've barred from one.
10. A line break inside an item is never removed, unless it's by a fit and I've declared it to be only space.
11. Fitting again at the new cursor, with the same settings, changes nothing.

In a fit, the rules about items, strings, comments and separators hold of the nested lists too.

## Other rules

### Reading the text
- Where two markers begin at one place, the longer wins, except that the expected closing bracket wins over a longer closing one, and in interpolated code over any marker. Words are made of letters, digits and `_`.
- A marker that a quote has to follow, that bars a trailing separator or that may give an item separators is looked for in the text, so it may cover several tokens that touch. The first kind may be a string's closing quote, and isn't looked for past an escaped line break, which is code. The other two count after an escape, but not in the list's separators or in nested brackets.
- Interpolation works inside a string's inner pair, and a pair that's left open leaves its string unclosed. A `:one_character` string has no inner pair. `Syntax` refuses a pair that opens with the closing quote, or has the escape or the interpolation's opening as a marker.
- The outermost string's reach decides whether anything in it may run over a line. So a one-line string inside a many-line one goes on after a line comment in its own interpolated code.
- Mistakes outside the list are passed over. There, a one-line string that isn't closed ends with its line, even if a block comment is open in its interpolated code, and any closing bracket ends the innermost open list.
- A cursor in a string or a comment chooses the list around it. Lists in a string, even in its interpolated code, are never chosen.

### Writing a list
- A split list's closing bracket lines up with the start of the line that it opens on, and its items are one indent deeper. In a fit, that's the line that it now opens on. A line that begins inside a string or a comment counts as part of the one before it. New lines end as the chosen list's line does, with LF or CR LF.
- A split keeps blank lines between items, and a join drops them. An empty list splits onto two lines, and an empty item gets a line of its own.
- On a split, a comment at the end of a line stays there, and any other stays beside its item. A comment inside an item doesn't stop a join, and nor does a block comment whose only following line break is inside another comment.
- A separator that begins a line moves up to its item, unless a line comment is in the way. Otherwise the space before it is kept.
- Only a list's first declared separator is added or removed at its end, and only if the list uses no other. It's neither added nor removed after an empty item or an escaped line break. An added one goes after the block comments on its item's line, and before a line comment.
- A space is left between two tokens that didn't touch and would otherwise make a word or a marker, as in `( * )` where `(* *)` is a comment. A comment counts as a token. Two brackets may make a comment's closing marker, as in `x[y[1]]` where `]]` closes one.
- A cursor in space that changes, or on a comma that's removed, goes to the end of the token before it. If that would be a nested list's bracket, it goes to the list's own opening bracket.

### Moving an item's lines
- An item's later lines, including those of its block comments, move as far as its first line's indentation does. If some are left of the first line, they all move together, so that the leftmost lines up with it. Where tabs become spaces or back, each line loses what follows the part that the old and the new indentation begin with, and gains the rest of the new, and a mixed line does both or stays. An item that already begins its line at the right depth is left alone, and so is every blank line.
- In a join, an item that begins on a mixed line moves as far as that line does, and has no say in how far the one before it moves.
- In a fit, a line that a split of a nested list would leave in place, such as a label, moves with that list. It doesn't if it's left of the list's own line, or no deeper than the chosen list's, and it changes at the end of its indentation if it's mixed with the list's own line. Where a fit lines up an item's lines, it does so however they mix tabs and spaces, but for blank ones and those after an escaped line break, and a block comment moves with the line that it begins on.

### Choosing a fit's shapes
- Comments, separators and empty items don't count as items. So `[,]` has none, and where a lone trailing comma is meaningful, `(a,,)` isn't held open.
- When a fit looks for the widest list, it counts the space that would keep a bracket from making a marker with its neighbor, even if the two touch and get none. So where `]]` is a bracket, `[y[1]]` ranks as seven columns. Otherwise a second fit could choose another list. A line is still measured as my text has it, even when a fit chooses again because other lists are held open. So it may join a `[y[1]]` that a second fit would have left split, for want of that one column.
- A fit to a width is refused with `would_change_tokens` if the new shape would change where a line comment begins after the list, since the line was measured without that comment. A line comment in a string's interpolated code is part of the string, and is measured.
