# Reviews

⏎ is a line break, and ^ is the cursor. The indent is two spaces.

## 2027-01-09, at 68a6827

### What was tried
All of it went through a separate program that adds the package as the README says.
- 800,000 calls on real Python statements, under each trailing setting, with Python's own parser comparing the code before and after. Nine results differed, and the eight that were printed were all question 1 below.
- 5 million calls on random lists in random notations, with comments, strings, escaped line breaks, word brackets and CR LF. None panicked, lost a token or was refused with `would_change_tokens`. No second split, join or fit changed anything, and no toggle went the same way twice.
- 800,000 fits of lists without comments, mostly with `trailing_holds_open`, against a model written from the README. All agreed.
- By hand: extreme cursors, widths and tab widths, broken text, and the limits that the README names.
- Large texts. A fit of 18 MB of JSON took 3 s. Long runs of comments, escapes and lists were quick too.

### Bugs
**1. A block comment in interpolated code carries a one-line string past the end of its line.** It takes an unfinished line, such as one that's still being typed, so it should be rare. The notation has `( )`, the comment `/* */`, a one-line `"` with the interpolation `${ }`, and a many-line backtick. Each call is a toggle.

| Text | Right answer | What it did |
|-|-|-|
| ``x = "${a /* c}"⏎y = `**/⏎(^a, b)` `` | `no_list`, as the cursor is in a string | Changed the backtick string to `` `**/⏎(⏎  a,⏎  b⏎)` `` |
| `x = "${a /* c}"⏎f(^a, b)` | Splits `f(a, b)` | `no_list` |
| `f(^"${a /* c⏎*/}", b)` | `unclosed(2)` | Split the list |

NOTES.md says that outside the list "a one-line string that isn't closed ends with its line", and that "the outermost string's reach decides whether anything in it may run over a line". The first row also breaks rule 9. Without the comment both rules hold: `x = "${a c⏎f(^a, b)` splits the list below, and ``f(^"${a `c⏎`}", b)`` is refused with `unclosed(2)`.

### For the owner to decide
Each of these follows from the rules as they're written, and was seen to happen.
1. **A meaningful comma is lost if the one item has a comma of its own.** In the README's notation, a fit of `x = (^lambda a, b: c,)` gives `x = (lambda a, b: c)`, so a tuple becomes a function with no warning. A join does the same, and so does a split under `:never_written`. Barring by `lambda` doesn't help, as it only stops a comma being added. Two real Python files met this. Should a barred list keep its comma where a lone one is meaningful? The README now names the risk.
2. **Under `:never_written`, a comma doesn't hold its list open.** With `trailing_holds_open`, `[^a, b,]` gives `[a, b]`, where the ticket asks for a split. If `( )` is `:when_split`, `f(^x, [a, b,])` splits `f` and joins the list that was marked. This is the open question in NOTES.md.
3. **Under `:when_split`, one narrow fit holds a list open for good.** With the setting on, `f(^a, b)` fitted to 5 and then to 80 stays split.
4. **A join or a split can break C's preprocessor lines.** Joining `{^⏎  1,⏎#ifdef A⏎  2,⏎#endif⏎  3,⏎}` puts `1, #ifdef A` on one line, and a split under `:when_split` can write `#endif,`. Splitting `#define X f(^a, b) \⏎  + 1` ends the macro early. NOTES.md speaks of `#ifdef` lines, but the README's limits don't warn of this.
5. **A join of wrapped items makes a staircase.** `[⏎  ^a +⏎    b,⏎  c +⏎    d,⏎  e +⏎    f,⏎]` gives `[a +⏎  b, c +⏎    d, e +⏎      f]`. With 8,000 such items, 216 KB became 128 MB.
6. **Three limits that the README names break code with no refusal.** In the demo's JavaScript, `f(^a + /x,y/.test(c), b)` gets a line break in its regular expression. A here-document in a list is split word by word. A no-break space after the last comma becomes an item, and gains a comma.

### What's called proved
Two slips were made in scratch copies, and each left all 104 claims proved. In one, a split put no line break between items. In the other, a fit gave every list the first pair's settings. README.md now says that both are only tested, and no longer calls it proved that a held list comes out split.
