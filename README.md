# Icons Too Much Alike

An icon that's distinct on a large canvas can be the twin of its neighbor in a toolbar. This page finds the icons that look alike when they're small, blurred or dimmed. It asks you only about those that people will see together, and then gives you a short list to redraw.

## Running it

The page runs in the browser with no server, and has been tried only in Chromium. It's written in Stet, whose pages are experimental.

    stet run --watch    # serves it, and prints its address (needs Node 22.15 or later)
    stet test           # runs the tests, some of them in Chromium
    stet prove          # proves the claims
    stet release        # writes the site to site/dist

## A first review

1. The page opens with a generated set. Choose *New set*, and then *Start empty*.
2. Choose *Add or update icons*, and paste these four. Untick *A new screen*, and choose *Apply*.

   ```
   play
   <svg viewBox="0 0 24 24"><path d="M6 4v16l14-8z"/></svg>
   stop
   <svg viewBox="0 0 24 24"><rect x="5" y="5" width="14" height="14" rx="2"/></svg>
   record
   <svg viewBox="0 0 24 24"><circle cx="12" cy="12" r="8"/></svg>
   timer
   <svg viewBox="0 0 24 24"><circle cx="12" cy="13" r="8"/><path d="M9 2h6v2H9z"/></svg>
   ```

3. On the Screens tab, choose *Paste screens*, and apply this row, which puts the four together at 16 px.

   ```
   Player, 16, play, stop, record, timer
   ```

4. On the Review tab, with the threshold at its usual 90%, the queue has just these three pairs. Press F to start. After each flash, press C for confusable or D for distinct.

   | Pair | Likeness at 16 px | Press |
   |-|-|-|
   | stop and record | 97% | C |
   | record and timer | 96% | C |
   | stop and timer | 94% | D |

5. The Redraw tab now lists just **record**, which covers both confusable pairs. Revise it, and only those two go back to the queue.

Likeness is the share of two icons' ink that doesn't noticeably differ, under whichever condition makes them most alike. It hasn't been checked against people's eyes, which is why you give the verdict.

## What's proved

These are proved for every set, in site/src/rules and site/src/art/frames.stet.

- **The redraw list has at least one icon from every confusable pair, unless both are locked.** Just the pairs with two locks are reported, once each. The list never has a repeat, a locked icon, or one that it could do without.
- **A spared icon is listed only in place of one that it's confused with, and that's locked or spared too.** Sparing changes no drawing, lock, screen or verdict, and leaves the same pairs in the queue. It doesn't keep the icon from being revised. No other change starts or ends it, short of removing the icon, and a new icon is never spared.
- **A verdict applies only to the drawings and size that it was given on.** It's refused if either drawing has changed by then. It stays until those drawings are judged again at that size or one of its icons is removed, so going back to them brings it back. A new drawing has no verdicts, and a revision leaves alone the pairs that the icon isn't in.
- **A flash's pictures are rendered from the two drawings that it's given,** at the pair's size, once under each condition.
- **Icons that never share a screen are never paired,** and any two that do are paired at that screen's size.
- **The queue has just the pairs that need a verdict, once each.** None has a verdict on its present drawings. First come those that were judged before a revision or found confusable at another size, however unlike they measure. Then come any others that reach the likeness threshold. In each part, the closest go first.
- **A locked icon keeps its lock and its drawing** until it's unlocked or removed.
- **Saving an icon or a screen applies the changes that it's given, and leaves the rest alone.** If a lock refuses the drawing, nothing is saved. Adding or removing a screen leaves the others alone too. Removing an icon only takes it off its screens, and no other change to an icon or a verdict touches them.
- **Each SVG that's found in a batch goes in the first group that fits.** Once a name has been read from a file or the line above, it's never changed, and it's refused if it's over 255 bytes. An SVG can revise only an icon that has exactly its name.
- **An update adds just the new icons, and changes only the drawings that are ticked.** It leaves alone every lock and locked icon, the verdicts between icons that it doesn't revise, and the screens that weren't chosen. With no new icons, it changes and makes no screen.
- **Pasted rows change nothing while one is bad,** and a row is bad for just the reasons given under [Setting up screens](#setting-up-screens). A good row gives a screen its name, its size and its icons, in order. Applying leaves alone every other screen, icon and verdict.

Each proof is about one change to the set in one tab, and says nothing of a call that panics or never ends. None covers Undo, Redo, *New set*, opening a file or one tab saving over another, any of which can take away a lock, a verdict or sparing.

The compiler also checks that only the review can give a verdict, and that the page opens no AlertDialog except through the one that asks before discarding a draft. As it runs, the page checks each set that it reads, and checks at each answer that the pair on the stage is the one that it last flashed to the end.

## What's only tested

Everything else is only tested, and has the [known limits](#known-limits) below.

- Tests check what the page passes to a rule and draws of the answer, including which icon or screen a dialog saves to. They check that applying a preview does what it showed, and nothing the second time. That includes the count of requeued pairs, the numbering of names, and the chosen screens.
- To the proofs, a drawing is just text. Tests check finding SVGs and their names, reading, rendering and comparing them, measuring likeness, and reading a row's cells.
- They check what a flash shows on the screen, when it counts, and which drawings its verdict is saved for.
- They compare the redraw list with brute force on sets of eight icons, and check that sparing keeps the queue's order.
- They check saving, Undo, files, older sets, two tabs at once, and asking before work is lost.
- They check that a downloaded drawing comes back the same, and has nothing that could run a script. Opening one in a browser was only checked by hand.
- They check that the keyboard goes all the way round each dialog, the focus survives *Spare* and *Stop sparing*, and long names fit a phone.

## The rules

These add to the proved rules above.

### Bringing in icons

*Add or update icons* takes pasted SVGs, bare shapes, path data or files. It puts each SVG that it finds in the first of these groups that fits, and leaves other icons alone.

| Group | When | What applying does |
|-|-|-|
| Refused | It can't be read, or its given name is over 255 bytes or is given to another SVG too. | It's skipped. |
| New | It has no given name, or no icon has exactly that name. | It's added, on the screens under *Put them on*. |
| Unchanged | It draws the same shapes as the icon does now. | The saved text is kept. |
| Locked | It differs, but the icon is locked. | The drawing is kept. |
| Earlier | It draws the same shapes as an earlier drawing. | If you tick it, the most recently added such drawing comes back, with its verdicts. |
| Revised | None of those fits. | It's saved as the editor would save it, unless you untick it. |

- A *given name* comes from an SVG's file or from the line above it, and is never shortened to fit. Only a file's name loses its ending ".svg", in any letter case, and a line break in it becomes a space. A file gives its name to every SVG in it.
- An SVG with no given name takes the text of a plain `<title>`, or else its `aria-label`, `data-icon` or `id`, cut to 60 bytes. It's numbered if an icon or a new SVG in the batch has that name, and it's New each time that it's pasted.
- An icon that was saved with a cut name keeps it, so its file is New until you give the icon its whole name in the editor.
- Two SVGs draw *the same shapes* if the page reads exactly the same outlines, pens, opacities, holes and clip paths from both, in the same order. Spacing, comments, titles, ids, the order of attributes and the ink's color don't count, but a square that's redrawn from another corner is a revision.
- A file that's too large, cut short or not a UTF-8 SVG is refused without going into the field. It's listed until you remove it, or drop a file of that name again.

### Preparing an SVG

- An SVG may have paths, basic shapes, groups, transforms and clip paths, in up to 20 KB. It's drawn as a browser draws it as an image, with no page around it. So a translucent group or element fades as one, and corners follow its miter limit.
- Only silhouettes are compared. Every color is ink except pure white, which cuts a hole unless no other ink can be seen. A color's alpha counts, and any gradient that has a stop is solid ink.
- A paint such as `var(--fill, none)` takes its fallback, or is inherited if it has none. `context-fill` paints nothing, and nor does a `url()` that names no gradient and has no fallback. A clip path that refers to nothing clips nothing.
- The SVG's width and height set its box, which is fitted into the icon's square. `preserveAspectRatio` is followed, and nothing shows outside the box. The box has the viewBox's proportions if they're within 1%, or if a side is missing or a percentage.
- If an icon's translucent or clipped groups are over 16 deep, its sharp picture is drawn from its pixels at 48 px.

An SVG is refused, with the reason, in these cases:

- It's cut short, or each of its shapes is empty, too faint or out of view.
- It draws text, an image, a nested SVG, or a `<use>` outside a clip path. Or it has a style sheet, or uses a mask, a filter, a marker, a pattern, dashes or a blend mode.
- A stroke is stretched or doesn't scale, or a transform is about a moved origin.
- It has an animation, even `<set>`, or an SVG element with a namespace prefix. Or it uses `systemLanguage`, `requiredExtensions`, or a `<switch>` that doesn't begin with a shape or a group.
- A paint isn't a plain color, such as `light-dark()`, a system color or a misspelled one. Or a `var()` isn't a paint, or the SVG itself sets its variable.
- A gradient is in another file, is inside something hidden, or takes its stops through over 16 others.
- A DOCTYPE's entity is in a style, in a value that's drawn, or among the shapes.
- Its size can't be worked out, or it has `preserveAspectRatio="none"` and a viewBox that isn't square, without both a width and a height.
- A clip path is on the `<svg>` itself, is sized to a bounding box, is a CSS shape or in another file, has text in it, is itself clipped, or is inside something hidden. Or the clip paths have over 10,000 segments in all, counting each use, which those of one rectangle never reach.

A saved icon that's now refused stays in its set and its downloads. It's blank wherever it's shown or compared, its tile is marked, and its editor says why.

### Setting up screens

- A screen has a name, its icons, and a size from 8 to 48 pixels. Icons that meet at two sizes are judged at each. Arcs join the ones that look alike.
- *Paste screens* takes a row for each screen, with its name, its size and its icons' names. A row with exactly a screen's name gives it that size and just those icons, in that order. Any other row adds a screen.
- Cells are separated by tabs if the row has any, and otherwise by commas, and may be quoted as in CSV. Blank rows, rows of empty cells, empty icon cells, repeated icons and spaces around a cell are ignored.
- A row is bad if it has no name, its size isn't from 8 to 48 in plain digits, it names an unknown icon, its name is on another row or belongs to several screens, or its quotes can't be read. It's reported by its line's number, counting blank lines.

### Reviewing pairs

- The threshold is kept in the browser and isn't part of the set, so Undo and *New set* don't change it.
- Icons that you found confusable at one size are marked *To recheck* at any other where they meet, until they're judged there. The stage gives the sizes where they were confused. A redraw doesn't end that, but changing the verdict on the drawings that were confused does.
- A pair flashes at its true size, as on a display that isn't high-density. It's shown small, then blurred, then dimmed, while the pictures in the queue and in *Look closer* are hidden. F plays it again.
- A flash scrolls its pictures into the window. If any part of them leaves before it ends, it stops and doesn't count. It starts over if the browser's tab is hidden before it ends. Once it has ended, you can scroll away and still answer, but leaving the Review tab forgets it.
- One verdict covers all three conditions, and holds in both light and dark mode. A key that's held down gives a verdict only as it's first pressed, and so does Enter on a verdict's button.
- The Pairs tab lists every pair, so you can change a verdict or judge one that the queue left out.

### Choosing what to redraw

- A confusable pair counts only while its icons share a screen at that size. After a revision, it's off the list until it's judged again.
- The page searches for the list with the fewest spared icons, and then for the shortest. So of two spared icons that are confused, it lists the one that makes the shorter list, whichever was spared first.
- *Lock* is for an icon that mustn't change. *Spare* is only a preference, which takes an icon off the list and puts the unlocked icons that it's confused with on instead. The Redraw tab offers *Stop sparing* for every spared icon, and its tile says "spared".
- A spared icon is still listed if a pair would otherwise have no icon on the list, because its partner is locked or is spared too. It stays spared, its card says why it's there in place of offering *Spare*, and its tile also says "to redraw".

### Editing an icon or a screen

- An icon's editor scores a draft against its neighbors as you type, and offers sketches to start from. An icon can be unlocked, revised and locked again in one visit.
- A verdict is tied to an SVG's text, even when the renderer changes. So any change to that text makes a new drawing, and saving it requeues the icon's judged pairs.
- When a dialog's draft differs from what's saved, Escape and leaving the page both ask before it's discarded, though a phone's browser may not ask at a reload. The dialog's own buttons never ask. Escape in a field of SVG or rows only frees Tab.
- The editor downloads the saved drawing, and not the draft. The file is its text rewritten as XML that a browser opens, with scripts, animations and an editor's own markup made inert. A link keeps its address only if that begins with `#`, `http://` or `https://`. Dropped back in, the file is Unchanged, unless the browser had to alter its name or the rewriting took it over 20 KB.

### Saving and undoing

- Your set is saved in the browser, sparing included, and can be downloaded as one file. A browser that crashes may lose the last minute of it. While a change couldn't be saved, the browser asks before you leave, until a save works or you download the set as it stands.
- Undo takes back the last 100 changes, until you reload or this tab takes in another tab's change. Applying a batch or rows is one change, and so is sparing an icon or stopping.
- Undo, Redo, *New set* and opening a file replace the whole set, with its locks, sparing and verdicts. A set from before there was sparing opens with nothing spared, and with the list that it had.
- A set is refused if a screen or a verdict names an icon or a drawing that it lacks, or if an icon lists one drawing twice. If the saved set can't be read, the page says so, shows the sample, and offers the saved text to download during that visit.

### Working in two tabs

- Two tabs that edit one icon or screen keep each other's changes. A field that you haven't changed follows the other tab, and if both change one field, the later Save wins. If another tab locks the icon, a new drawing isn't saved until you unlock it.
- If a dialog detects that another tab has removed what you're editing or replaced the set, it keeps your draft but can't save it.
- The preview of a batch or of rows follows other tabs. If another tab's change arrives just as you apply, nothing is applied until you've seen the new preview.
- If one tab has changes that couldn't be saved, and another tab then saves, the first stops saving and asks which set to keep. The two aren't merged. Until you choose, the other tab's set stays saved, and this tab's stays on its screen, where you can go on working or download it. Undo can't take the choice back. If you keep this tab's and there's still no room for it, the question stays.

## Known limits

These can change or lose your work:

- **A dialog can save onto the wrong screen or set.** If another tab undoes the screen that you're editing and adds another, Save changes that one. If it opens a file with the same icons, either editor saves into that set without a warning.
- **A caption after an SVG names the next one,** so pasting a toolbar's HTML can give an icon its neighbor's drawing.
- **A pasted name is read as HTML.** `cut&copy` becomes "cut©", and `search <old>` revises "search".
- **A keystroke that's taken back can count as a redraw,** if the icon's file had Windows line ends. Escape then asks before closing, and Save requeues the icon's judged pairs.
- **Part of a paste can be dropped without a word.** That happens to bare shapes or path data beside a whole SVG or a file, and to the SVGs that follow one with no `</svg>`.
- **A dialog can wrongly say that its icon or screen has gone,** if another tab undoes adding an icon and then adds a different one. Its draft then can't be saved.
- **A change to a gradient alone is Unchanged,** so it's never saved from a batch.
- **A name has to match byte for byte.** An "é" that's written as "e" and an accent doesn't match a typed one, in a batch or in a row.

These can mislead you or hold you up:

- **The redraw list isn't always the best.** With as few as fifty confusable pairs, the search can stop early without saying so. The list still covers the pairs, but may be longer, or have more spared icons, than it has to.
- **Only pure white cuts a hole, and any other ink makes all white a hole.** A `#fefefe` slot is ink, and a white icon over a faint shadow is drawn as just the shadow.
- **Bare shapes and path data are cropped to 24 × 24** without a warning, and so is an `<svg>` with no viewBox or size.
- **An SVG whose ink is all covered by white is accepted,** and its tile is blank and unmarked.
- **A few SVGs are drawn differently from a browser.** CSS backgrounds and outlines aren't drawn, and what comes before the `<svg>` is ignored, such as a linked style sheet. A mistake that a browser would skip may be read another way, such as a link inside a link, or a misspelled keyword in a `style` that overrides an attribute. A thick stroke on a very tight bend can be slightly off.
- **A detailed icon's sketches can be over 20 KB.** They're then blank and can't be saved, but still show a score.
- **A file that isn't UTF-8 is refused as not being an SVG.**
- **A `<title>` that has an attribute doesn't name its icon.**
- ***A new screen* can take a name that's in use,** and a pasted row with that name is then bad.
- **Revising one icon freezes the page for about as long as loading the set,** and so does undoing it. That was 3 seconds for 500 line icons, and 17 for 200 pixel-art ones.

## The code

In site/src, rules/ has the rules and their claims, and art/ reads, renders and compares drawings. Neither has vars or views. state/ holds the set and what's derived from it, and views/ draws them. The top of art/svg.stet lists the SVG reader's layers, and a new reason to refuse an SVG starts at art/svg_refusals.stet. rules/naming.stet says how an icon gets its name.

The page uses Stet's look, icons, tabs, dialogs, toasts, tooltips, shortcuts, MultiSelect, uploads, data_table, code_view and undo. It leaves out menus, since its few commands fit as buttons, and sortable, since the order of a screen's icons changes no result. It has no zoomable, since *Look closer* already shows every pixel, and no diff_view, since revisions are compared as pictures. The spared icons and the previews are short lists with no columns, so they aren't data_tables. Nothing is nested or resizable, so there's no tree_view or panes.
