# Reviews

These have since been fixed, and the rest are open:

- of the first review, bugs 1 and 3, the cutting of names to 60 bytes, and `search.SVG`
- of the second, bugs 2 and 4, the rare SVGs after bug 7, and judging a pair without seeing its flash

## 2027-01-08, of 0ff5d39

I drove the built page in Chromium, and saw everything below there. I tried two tabs, full storage, sets that are damaged or cut short, replacing a set and getting it back, double clicks, keys behind dialogs, phone sizes, odd names and rows, and 32 SVGs against Chromium's own rendering.

These held up:

- On 120 random sets of 11 icons, with locks and sparing, the redraw list kept its rules and was as good as brute force's.
- Damaged sets were refused, a double click on *Spare* or *Lock* made one change, and no key changed the set from behind a dialog.
- With 1,500 icons on one screen, loading took 4 seconds and a verdict took 1.

### Bugs, worst first

**1. A tab whose save has failed erases what another tab saves afterward.**

- Input: open TICKET.md's set in tabs A and B. In A, add more than the browser can keep (I dropped 300 SVGs of 18 KB), so that it says "Your changes couldn't be saved". In B, spare "info" and lock "search", which are both saved. In A, press Undo.
- Right: "info" is still spared and "search" is still locked, or the page warns first. The ticket says that other tabs follow sparing, and README.md that Undo ends when another tab changes the set. With 3 files in place of 300, both hold.
- Seen: A never shows B's changes, and its Undo stays on. After it, the sparing and the lock are gone from both tabs and from storage. Nothing says so, and B's Undo and Redo are off. Removing icons in A until the set fits loses them too.

**2. A screen's dialog saves onto a different screen.**

- Input: in tab B, paste the row `Menu,16,key,pin`. In A, edit Menu and type the name "Main menu". In B, press Undo, and then paste `Dock,32,info,clock`. In A, press Save.
- Right: Dock is untouched. README.md says that if another tab removes what you're editing, or replaces the set, the dialog can't save.
- Seen: A says that the screen was removed, but once Dock is added the warning goes and the heading becomes "Edit Dock". Save renames Dock to "Main menu".
- Likewise, if B opens a file that has the same icons and another screen, A's Save renames that screen, with no warning at any point. An icon's editor also saves into such a file's set.

**3. Some SVGs are accepted and then drawn as another shape, so twins aren't queued and revisions are skipped.** Each is in `viewBox="0 0 24 24"` unless it says otherwise. The right answer is what a browser draws, or a refusal. README.md lists none of them as a difference, and the page gives no warning.

| Input | A browser draws | The page |
|-|-|-|
| `<circle cx="12" cy="12" r="9" fill="var(--fill, none)" stroke="black"/>` | a ring | draws a solid disc. Beside the same ring with `fill="none"` it's "47%, Not close", and isn't queued. A new export with `fill="black"` is Unchanged |
| a black disc under `<path d="M7 10h10v4H7z" fill="var(--bg, white)"/>` | a disc with a slot | draws no slot, and finds it 100% like the plain disc |
| `<circle cx="12" cy="12" r="9"/>` in `width="12" height="24" viewBox="0 0 12 24"` | half a disc | also draws ink that's outside the viewBox. An export that crops the whole disc to `width="12" height="24" viewBox="6 0 12 24"` is Unchanged |
| a circle with `style="&st0;"`, and `<!ENTITY st0 "fill:none;stroke:#000;stroke-width:2;">` in the DOCTYPE | a ring | draws a solid disc |
| `<circle cx="6" cy="12" r="5"/>` in `width="24" height="24" viewBox="0 0 12 24" preserveAspectRatio="none"` | a wide ellipse | draws half as much ink |
| a stroked circle with `fill="url(#missing)"` or `fill="context-fill"` | a ring | draws a solid disc |

Rarer ones also differ: `stroke:initial`, `mix-blend-mode`, `<set>`, a shape with a namespace prefix, and `systemLanguage` in a `<switch>`.

**4. Part of a paste is dropped without a word.**

- Input: in *Add or update icons*, paste the four lines `save`, a whole `<svg>`, `open` and `<path d="M4 4h16v16z"/>`.
- Right: "open" is under New or Refused. The dialog says "Paste as many SVGs as you like, each under its name. Bare shapes or path data work too."
- Seen: "1 new", and no mention of "open". Path data between two SVGs goes the same way, and path data that was previewed as New vanishes when a file is then chosen.
- Likewise, of three named SVGs whose first lacks its `</svg>`, the preview has only "1 refused". The other two are in no group.

**5. An SVG with nothing to see is accepted.**

- Input: `<circle cx="12" cy="12" r="9"/><rect width="24" height="24" fill="white"/>`, in an `<svg>`.
- Right: it's refused, as README.md says.
- Seen: it's added as New, and its tile is blank and unmarked.

**6. A title that has an attribute doesn't name its icon.**

- Input: paste an `<svg aria-labelledby="t">` that has `<title id="t">Search</title>`, with no line above it.
- Right: it's called "Search", since README.md says that it takes its title.
- Seen: it's called "icon".

### For the owner to decide

README.md allows each of these, but they could hurt a user.

- **Cutting names to 60 bytes lets one file replace another's icon.** Add `Size=24, Style=Outlined, Weight=Regular, State=Default, Name=zoom-in.svg`, and later drop `…Name=trash.svg`. It's listed as a ticked revision of the first. In one drop, both are refused as having "the same name", as are two Russian names that share their first 31 characters. A pasted row can't use the file's whole name, and if the cut ends in a space it can't name that icon at all.
- **The list isn't always the shortest, even on a set that's hardly tangled.** Take nine icons in a 3 × 3 grid, each confusable with those beside, above and below it, and then 13 separate trios that are confusable among themselves. That's 51 pairs. The list has 31 icons, and sparing the middle one *shortens* it to 30. Of 40 random sets with 30 small families, 4 had one icon too many. The page doesn't say when it has stopped early, and the ticket asks for a list "as short as my choices allow".
- **Only pure white cuts a hole, and any other ink makes all white a hole.** A disc with a `#fefefe` slot is 100% like a plain disc. A white disc and a white bar, each over the same 10% shadow, are 100% alike, since only the shadow is drawn.
- **A change to a gradient is never saved from a file.** A solid disc that's exported again fading to nothing is Unchanged.
- **A name has to match byte for byte.** `search.SVG` adds an icon called "search.SVG", and doesn't update "search". If a file's "é" is an "e" and a separate accent, a row with a typed "café" gets "No icon is called “café”".

## 2027-01-08, second review, of 120af4f

The code is the same as in the review above, so its bugs are still open. I looked elsewhere, and saw everything below in the built page in Chromium. I tried the icon editor, its sketches and downloads, files' encodings and line ends, held keys, scrolling during a flash, the Pairs table, going Back to the page, blocked storage, and large sets.

These held up:

- Through 340 random steps of judging, dropping files, editing, pasting rows, locking, sparing, removing, Undo, Redo and reloading, every pair's status and the queue's count matched a separate model. The redraw list always covered the confusable pairs.
- 400 random drawings of paths, arcs, strokes, transforms and clip paths matched Chromium's rendering at 48 px. At most 12 of 2,304 pixels differed by much.
- 14 odd drawings, some with Inkscape's or Illustrator's markup, downloaded as files that Chromium opens. They came back Unchanged, except two whose names the browser altered.
- Nothing panicked on NaN, huge numbers, groups 6,000 deep or 1,500 confusable pairs.

### Bugs, worst first

**1. If an icon's file has Windows line ends, a keystroke that's taken back still counts as a redraw.**

- Input: take TICKET.md's set, with info's SVG on several lines that end in CRLF, as dropping such a file saves it. Open info's editor, type a letter in the SVG, press Backspace, and Save.
- Right: nothing changes, since the text is as it was. That's what happens if the lines end in LF.
- Seen: the editor says "Saving requeues 7 judged pairs", and Save adds a drawing. Those pairs lose their verdicts and info leaves the redraw list, though it looks just the same. Ctrl+Z in place of Backspace does this too, and Escape then asks "Discard your changes?", which README.md says it does only when the draft differs.

**2. Locking an icon can rename it, so its next export is added as a second, unlocked icon.**

- Input: add `Size=24, Style=Outlined, Weight=Regular, State=Hover Actif, Name=a.svg`, whose 60th byte is a space. Dropped again, it's Unchanged. Open its editor, switch on *Locked*, and Save. Drop the same file once more.
- Right: it's still Unchanged. README.md says that saving an icon "applies what was changed, and leaves the rest as it finds it".
- Seen: Save takes the space off the name without a word, and the file is now New. Applying gives two icons whose names differ only by that space.

**3. A dialog refuses to save, and says that the icon or screen is gone, when another tab has only changed a different icon.**

- Input: open TICKET.md's set in tabs A and B. In B, add an icon. In A, open info's editor and change its drawing. In B, press Undo, and add an icon with another drawing.
- Right: A can save. README.md stops it only if another tab removes what you're editing or replaces the set, and neither happened.
- Seen: A says "Another tab has removed this icon, or replaced the set", and can't save. A screen's dialog does the same, so its draft has to be entered again.

**4. A downloaded drawing can still run a script.**

- Input: drop a file with `<a href="javascript:alert(1)"><rect width="24" height="24"/></a>` in its `<svg>`. Choose *Download saved SVG*, open that file in Chromium, and click the picture.
- Right: nothing runs. README.md says that the file has "scripts and an editor's own markup made inert", and `<script>` and `onload` are.
- Seen: the alert opens.

**5. A valid SVG file that isn't UTF-8 is refused, for a reason that's false.**

- Input: drop a 154-byte SVG of one circle that declares `encoding="iso-8859-1"` and has a © in a comment, or the circle in UTF-16 with a byte order mark. Chromium opens both.
- Right: it's read, or the page names its encoding as the trouble. README.md refuses a file that's "too large, cut short or not an SVG", and it's none of those.
- Seen: "latin.svg isn't an SVG of 20 KB or less."

**6. A detailed icon's sketches are blank, and are scored as if they'd help.**

- Input: put two copies of a 10.6 KB icon on a screen, and open one's editor. Mine was one path of 300 dots, each like `M1.5 3a.4.4 0 110 .8.4.4 0 110-.8z`.
- Right: *Tilted* and *Badge* show their sketches and those sketches' likeness, or aren't offered.
- Seen: both have no picture, and say 37% beside the icon's own 100%. Choosing *Tilted* gives "This is over 20 KB".

**7. A pasted name is read as HTML.**

- Input: paste an SVG under the line `cut&copy`. Or, in TICKET.md's set, paste a new drawing under `search <old>`.
- Right: each is New under that name, since no icon has "exactly that name". A file called `cut&copy.svg` keeps its name.
- Seen: the first is called "cut©". The second is a ticked revision of "search".

A few more rare SVGs belong with bug 3 of the review above. `fill="light-dark(white,black)"` cuts no hole, `style="fill:none !important;fill:#000"` is filled, a rectangle with `rx="-1" ry="8"` has square corners, and a `<switch>` draws a child whose `requiredExtensions` a browser lacks.

### For the owner to decide

README.md doesn't rule these out, but they could hurt a user.

- **A pair can be judged without its flash being seen.** In a 1280 × 640 window, open *Look closer*, scroll down to it, and press D. The next pair flashes above the top of the window, and D then saves a verdict on it. *Look closer* also stays open, so each later pair is shown enlarged during its flash. And holding D down marks each pair distinct as its flash ends. The brief ties a verdict to "the drawings and size that were shown".
- **A caption after an SVG names the next one.** In TICKET.md's set, paste a toolbar's HTML with the icons' own drawings: `<button><svg>…</svg> search</button>`, and lines like it for key and pin. Search and key are ticked as Revised, and applying gives search key's drawing and key pin's. Only the preview's pictures show it.
- **Bare path data is cropped to 24 × 24, and nothing says so.** The square `M4 4h40v40H4z` and the L shape `M4 4h40v20H24v20H4z` are both accepted, and are 100% alike. An `<svg>` with no viewBox or size is cropped too.
- **Revising one icon takes about as long as loading the whole set,** and so does its Undo. The page is frozen meanwhile. That was 3 seconds for 500 line icons on 60 screens, 11 for 1,500 on one screen, and 17 for 200 pixel-art icons of about 140 `<rect>`s each, at 24 and 48 px.
- ***A new screen* can take a name that's in use.** Make "Screen 1" and "Screen 2" with it, remove the first, and make another. Both are "Screen 2", and a pasted row with that name is then bad.
