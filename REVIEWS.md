# Reviews

⏎ is a line break, and ^ is the cursor. The indent is two spaces.

Nothing below is still open. The bugs are fixed, as are the lost comma and the moved comment, and the owner has settled the other questions as the package stands.

## 2027-01-09, at 68a6827

### What was tried
All of it went through a separate program that adds the package as the README says.
- 800,000 calls on real Python statements, under each trailing setting, with Python's own parser comparing the code before and after. Nine results differed, and the eight that were printed were all question 1 below.
- 5 million calls on random lists in random notations, with comments, strings, escaped line breaks, word brackets and CR LF. None panicked, lost a token or was refused with `would_change_tokens`. No second split, join or fit changed anything, and no toggle went the same way twice.
- 800,000 fits of lists without comments, mostly with `trailing_holds_open`, against a model written from the README. All agreed.
- By hand: extreme cursors, widths and tab widths, broken text, and the limits that the README names.
- Large texts. A fit of 18 MB of JSON took 3 s. Long runs of comments, escapes and lists were quick too.

### Bugs
**1. A block comment in interpolated code carries a one-line string past the end of its line.** It takes an unfinished line, such as one that's still being typed, so it should be rare. The notation has `( )`, the comment `/* */`, a one-line `"` with the interpolation `${ }`, and a many-line backtick. Each call is a toggle.

| Text | Right answer | What it did |
|-|-|-|
| ``x = "${a /* c}"⏎y = `**/⏎(^a, b)` `` | `no_list`, as the cursor is in a string | Changed the backtick string to `` `**/⏎(⏎  a,⏎  b⏎)` `` |
| `x = "${a /* c}"⏎f(^a, b)` | Splits `f(a, b)` | `no_list` |
| `f(^"${a /* c⏎*/}", b)` | `unclosed(2)` | Split the list |

NOTES.md says that outside the list "a one-line string that isn't closed ends with its line", and that "the outermost string's reach decides whether anything in it may run over a line". The first row also breaks rule 9. Without the comment both rules hold: `x = "${a c⏎f(^a, b)` splits the list below, and ``f(^"${a `c⏎`}", b)`` is refused with `unclosed(2)`.

### For the owner to decide
Each of these follows from the rules as they're written, and was seen to happen.
1. **A meaningful comma is lost if the one item has a comma of its own.** In the README's notation, a fit of `x = (^lambda a, b: c,)` gives `x = (lambda a, b: c)`, so a tuple becomes a function with no warning. A join does the same, and so does a split under `:never_written`. Barring by `lambda` doesn't help, as it only stops a comma being added. Two real Python files met this. Should a barred list keep its comma where a lone one is meaningful? The README now names the risk.
2. **Under `:never_written`, a comma doesn't hold its list open.** With `trailing_holds_open`, `[^a, b,]` gives `[a, b]`, where the ticket asks for a split. If `( )` is `:when_split`, `f(^x, [a, b,])` splits `f` and joins the list that was marked. This is the open question in NOTES.md.
3. **Under `:when_split`, one narrow fit holds a list open for good.** With the setting on, `f(^a, b)` fitted to 5 and then to 80 stays split.
4. **A join or a split can break C's preprocessor lines.** Joining `{^⏎  1,⏎#ifdef A⏎  2,⏎#endif⏎  3,⏎}` puts `1, #ifdef A` on one line, and a split under `:when_split` can write `#endif,`. Splitting `#define X f(^a, b) \⏎  + 1` ends the macro early. NOTES.md speaks of `#ifdef` lines, but the README's limits don't warn of this.
5. **A join of wrapped items makes a staircase.** `[⏎  ^a +⏎    b,⏎  c +⏎    d,⏎  e +⏎    f,⏎]` gives `[a +⏎  b, c +⏎    d, e +⏎      f]`. With 8,000 such items, 216 KB became 128 MB.
6. **Three limits that the README names break code with no refusal.** In the demo's JavaScript, `f(^a + /x,y/.test(c), b)` gets a line break in its regular expression. A here-document in a list is split word by word. A no-break space after the last comma becomes an item, and gains a comma.

### What's called proved
Two slips were made in scratch copies, and each left all 104 claims proved. In one, a split put no line break between items. In the other, a fit gave every list the first pair's settings. README.md now says that both are only tested, and no longer calls it proved that a held list comes out split.

## 2027-01-09, at f9833c8

This review looked where the one above didn't. The code is the same, so that one's bug and questions still stand. ⇥ is a tab.

### What was tried
All the calls went through a separate program that adds the package as the README says.
- 60,000 calls on Go's own source, with Go's parser comparing the code before and after. Of the splits and joins, one broke the code (question 2). Many fits did, and those that were printed were all question 1.
- 34,000 lists in real Go, Rust and C. A toggle and a fit gave the same answer with CR LF, with non-ASCII letters and from either bracket. A second fit changed nothing, nor did a split or a join into the shape that the fit had chosen. Lists that were already split were also joined and split again, which led to bug 1 and question 3.
- 30,000 splits of real Python with f-strings declared as interpolated. None broke the code, and 27 were refused (question 4).
- The ticket's first rule, against a build from before the ticket. 24,000 calls with the setting off gave the same answers, and a split, a join and a fit each ran the same number of instructions, to within 0.01%.
- Eleven shapes of large text, at two sizes. Time grew with the size, and no call took 2 s. A fit can need 300 to 500 bytes of memory for each byte of a dense list, such as 640 MB for 2 MB of `1,1,1`.
- By hand: notations for SQL, shell, Ruby, Lua and ML. `stet release` passes.

### Bugs
Both are small, and only white space is wrong.

**1. Where tabs and spaces are mixed, some of an item's lines are left behind.** The notation has `( )` and `{ }`.

| Call | Text | What it did |
|-|-|-|
| A split, or a fit with `tab_width: 8` | `  f(^a, {⏎    if (x)⏎⇥y()⏎  })` | `  f(⏎    ^a,⏎    {⏎      if (x)⏎⇥y()⏎    }⏎  )` |
| A split with an indent of one tab | `⇥f(^a, {⏎        x()⏎⇥})` | `⇥f(⏎⇥⇥^a,⏎⇥⇥{⏎        x()⏎⇥⇥}⏎⇥)` |

`y()` and `x()` should move one indent with their braces, as `y()` does if it's indented by eight spaces. NOTES.md says that "an item's later lines move as far as its first line's indentation does", and these lines aren't among its exceptions, since they're deeper than the list's own line. GNU code is indented this way, with tabs of eight columns. In libstdc++'s std_thread.h, a split of `    ^{⏎      if (joinable())⏎⇥std::__terminate();⏎    }` with the default indent leaves the `if` level with its body.

**2. A join can make a block comment's closing marker.** The notation has `( )` and the comment `(* *)`, as in ML.

| Call | Text | Right answer | What it did |
|-|-|-|-|
| A fit | `f (^fold ( * ) 1 xs, y)` | No change | `f (^fold ( *) 1 xs, y)` |
| A toggle | `foldl (⏎  ^op *⏎) 1 xs` | `foldl (^op * ) 1 xs` | `foldl (^op *) 1 xs` |

NOTES.md says that "a space is left between two tokens that would otherwise make a word or a marker", and `*)` is a declared marker. ML's authors write that space on purpose, since a stray `*)` is a warning or an error there. No ML compiler was at hand to try. Declaring `*)` as `ordinary` too gives the right answers.

### For the owner to decide
Each of these follows from the rules as they're written, and was seen to happen.
1. **No notation makes a fit safe for Go.** A split call or literal needs a trailing comma there, and a block, a group or an index in the same brackets can't have one. With `{ }` under `:when_split`, a fit of `Do(^func() {⏎  a()⏎  b()⏎})` writes `b(),`. Under `:keep`, a narrow fit of `f(^T{a, b})` leaves out the comma after `b`. Neither parses. With every pair under `:when_split`, 1,734 of 13,048 fits of real lists to 80 columns broke their file, in a sample that favored lists of several lines. A user chooses the list for a split, but a fit reaches these by itself. Should the README's limits say so?
2. **A join can remove a comma that a line break still needs.** Under `:when_split`, `[]int{⏎  ^1,⏎  /* 2,⏎  3, */⏎}` gives `[]int{^1 /* 2,⏎3, */}`, which Go refuses. One real file met this. Should the comma stay if a comment after it has a line break?
3. **Toggling twice moves each end-of-line block comment to the next item.** `{⏎  ^width, /* in mm */⏎  weight, /* in kg */⏎  name⏎}` comes back as `{⏎  ^width,⏎  /* in mm */ weight,⏎  /* in kg */ name⏎}`, so each comment now describes the wrong field. A wide fit and then a narrow one do the same. C headers are often written this way. Rule 5 says that the same command switches a list back, and nothing warns of this.
4. **An interpolation's doubled opening can't be declared.** With Python's `f"` and `f"""` declared to have `{ }`, `g(^f"{{", a)` is refused with `unclosed(2)`, and `f"""{{"""` hides the lists below it. Of 230 real files with f-strings and `{{`, 16 had a split refused that works without the interpolation.
