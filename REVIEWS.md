# Reviews

## 2027-01-06, at 6151447
**No bug found.**

### What I tried
All of it was from separate projects that add the package.
- `shorten` and `fit` against a model of printing, trimming, filling and clipping, on 120,000 random sets at every width, with repeated names. They mixed 11 styles, six choices of required parts, both ends and both options, with quotes, empty parts, accents, flags, joined emoji, Hangul, Devanagari and control characters. All 2.3 million calls agreed. The model took its labels from `Labels`.
- By hand: names that are each other's heads and tails, names that look like labels, the empty name, and the least and greatest widths.
- Parts that are Bools, Chars, bytes, tuples and extreme Ints, and 35,000 labels read back under odd marks.
- 200,000 names that are paths, hashes, all the same, or all clip alike. No call took over 4 seconds.
- Releasing a user's program with `must only panic explicitly`, one with `claim never panics`, and slow/user_claims.sh. All pass.

### For the owner to decide
These follow the tickets or need unusual input, but could hurt a user. The worst is first. Each uses `Style("/")` and `last_part`.

1. **With `trim_ends`, one name's answer can be another name's whole path.** With `from: :first`, `shop/shop/api/views.py`, `shop/api/views.py` and `shop/shop/admin/views.py` give `shop/api/views.py`, `api/views.py` and `shop/admin/views.py`. So the tab titled `shop/api/views.py` isn't that file, though it's open too, and the title resolves to the first name. It also happens from the last end, with `no_part` or `first_part`. Should such an answer keep its marks?
2. **`trim_ends` can make titles worse, by making them clash.** At width 16, `backup-monday-full/db.sql` and `old/backup-friday-full/db.sql` fit with it off, as `back…full/db.sql` and `…/bac…ull/db.sql`. With it on, both are 25 columns and too wide. Should titles that clash try their end marks before going back to their labels?
3. **A name that keeps its marks can be too wide because of them.** This is the open question in NOTES.md. At width 11 with `trim_ends`, beside `src/lib.rs` and `core/tests/lib.rs`, `core/src/lib.rs` gives `…/src/lib.rs`, too wide. Without its mark it would have the first name's title.
4. **Different labels can look the same.** `a/café.md` and `b/café.md`, where one `é` is U+00E9 and the other is `e` and U+0301, both show as `…/café.md`. A zero-width space does the same. README.md now says so. Should such parts count as alike?
5. **A crafted name can make `fit` slower than README.md warns.** With `x/f`, the 80 KB name `"\t🏽".repeat(16_000) + "/f"` takes 74 seconds at width 40. The 28 KB name `"a\u{200b}\u{200d}".repeat(4_000) + "/f"` takes 10. Each shortens in under a millisecond. README.md's exception is for parts that join an emoji, and nothing joins one here. The time is quadratic, so a limit on a name's bytes avoids it, but a limit on its parts doesn't.

I also saw the gaps that the owner has already accepted: two records that print alike get the same text, newlines and terminal escapes print as they are, and two names of 16,000 and 16,001 slashes take 5 seconds.

## 2027-01-06, at e97e3a6
**No bug found.** This one looked where the review above didn't.

### What I tried
All of it was from separate projects that add the package.
- `shorten` and `fit` against a model in Python that chooses the labels too, from README.md's rules. It had 20,000 random sets in 15 styles, with Thai, Arabic, Malayalam, keycaps, tag flags and CR LF, and 3,000 sets of real paths. All 815,000 calls of `fit`, at widths up to 89, agreed.
- What counts as a character, against Perl's `\X`, on 29,000 parts. They differ only in Malayalam conjuncts, which Stet keeps whole.
- Changing just the width, or just `fill`, and looking for a title that gets worse.
- Times for a real tree of 60,000 paths, grids, permutations, long shared prefixes, call stacks, and long parts made of 3,000 patterns. The only slow ones were case 2 below and those like case 5 above.
- Parts that are decimals, durations, moments, dates, lists, boxes, frozen texts and i128s. The compiler refuses a part type that has its own `equals`.
- A user's library that wraps `fit`, called from Python and tested as Wasm.

### For the owner to decide
These follow the tickets and README.md, but could hurt a user. The worst is first.

1. **With `trim_ends` and `fill`, more room can make a title too wide.** Take `backend/v1/api.md`, `old/backend/v1/api.md` and `old/web/v1/api.md`, with `Style("/")` and `last_part`. At width 16 the second fits, as `…/ba…nd/…/api.md`. At 17 it's `…/backend/…/api.md`, too wide, though it fits there with either option off. And from 17 to 20 the first is `backend/…/api.md`, though it would fit whole. Both would fill to `backend/v1/api.md`, so both go back to their labels. Should a name that fits whole keep that title, and should one that loses its filled title be clipped?
2. **The stacks of a deep recursion take cubic time.** With `Style(";")` and `last_part`, take `main;walk`, `main;walk;walk` and so on, as a profiler would give them. `shorten` takes 0.9 seconds for 500 of them, 8 for 1,000 (2.5 MB) and 67 for 2,000 (10 MB). All but one come back whole. That's within README.md's bound for each name, but its warning is about strangers and 16,000 parts, and these are a user's own and far shorter. Should this be faster, or should README.md mention it?
3. **With `trim_ends`, an absolute path's answer can be just `""`.** With `Style("/")` and `first_part`, `/etc/hosts` and `notes/todo.md` give `""` and `notes`. So does `no_part` from the first end. The empty part before the first slash is enough to tell the path apart. README.md shows how to avoid this for a trailing separator, but not for a leading one. Should a label have to show a part that isn't empty?
4. **A user's function that's exported to Python can't fail with `labels.BadWidth`.** `stet release --lib python` refuses it, saying that the type "isn't pub, or that's in a private module". It works if the function catches that and fails with a type of its own. Should the package support this?
