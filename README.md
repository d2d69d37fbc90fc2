# Icons Too Much Alike

An icon that's distinct on a large canvas can be the twin of its neighbor in a toolbar. This page finds the icons that look alike when they're small, blurred or dimmed, asks you only about those that people will see together, and gives you a short list to redraw.

It runs in the browser with no server, and is written in Stet, whose pages are experimental. It has been tried only in Chromium.

    stet run --watch    # serves it, and prints its address (needs Node 22.15 or later)
    stet test           # runs the tests, some of them in Chromium
    stet prove          # proves the claims
    stet release        # writes the site to site/dist

## Using it

1. **Icons.** Try the generated set, or choose *New set* and paste or drop your own SVGs. Drop the next export too, and *Add or update icons* shows what has changed.
2. **Screens.** Say which icons appear together, and at what size, one at a time or by pasting rows from a spreadsheet. Arcs join the ones that look alike.
3. **Review.** Each close pair flashes at its true size: small, then blurred, then dimmed, while the pictures in the queue and in *Look closer* are hidden. Press D for distinct, C for confusable, or F to see it again.
4. **Redraw.** Revise the icons on the list, spare one that you'd rather keep, or lock one that mustn't change. The editor scores a draft against its neighbors as you type, and offers sketches to start from. Saving requeues that icon's pairs.
5. **Pairs** lists every pair, so you can change a verdict or judge one that the queue left out.

Your work is saved in the browser, and can be downloaded as one file. A browser that crashes may lose the last minute of it. While a change couldn't be saved, the browser asks before you leave, until a save works or you download the set as it stands. Undo takes back the last 100 changes, until you reload or another tab changes the set.

**If one tab has changes that couldn't be saved, and another tab then saves, the first stops saving and asks which set to keep.** The two aren't merged. Until you choose, the other tab's set stays saved, and this tab's stays on its screen, where you can go on working or download it. Undo can't take the choice back. If you keep this tab's and there's still no room for it, the question stays.

## Sparing an icon

*Spare* takes an icon off the redraw list, and the icons that it's confused with go on instead. The Redraw tab names every spared icon, each with *Stop sparing*, and its tile says "spared".

- Sparing is a preference, and not a lock. A spared icon can be revised, and stays spared until you stop sparing it or remove it. A new icon is never spared, and nor is one in a set from before there was sparing.
- Sparing or stopping is one change for Undo, and is saved with the set. It changes no drawing, lock, screen or verdict, and leaves the queue as it was.
- **A spared icon is still listed if a confusable pair would otherwise have no icon on the list,** which happens when its partner is locked, or is spared too. The ticket doesn't cover this, and the brief excuses a pair only if both are locked. The icon stays spared, its card says why it's there in place of offering *Spare*, and its tile says both "spared" and "to redraw".
- The list has as few spared icons as it can, and is then as short as it can be. So of two spared icons that are confused, the one that makes the shorter list goes on, whichever was spared first. With many confusable pairs, the search for that list can stop early, as *The rules* explains.

## Bringing in the next round

*Add or update icons* puts each SVG in the first of these groups that fits, and leaves alone the icons that aren't in the batch.

| Group | When | Applying |
|-|-|-|
| Refused | It can't be read, or its file or the line above it gives a name that's over 255 bytes or the same as another's | skips it |
| New | No icon has exactly that name, or neither a file nor a line above names it | adds it, on the screens under *Put them on* |
| Unchanged | It draws the same shapes as the icon does now | keeps the saved text |
| Locked | It differs, but the icon is locked | keeps the drawing |
| Earlier | It draws the same shapes as an earlier drawing, the most recently added if there are several | brings back that drawing and its verdicts, if you tick it |
| Revised | Otherwise | saves it as the editor would, unless you untick it |

- "The same shapes" means that the page reads exactly the same outlines, pens, opacities, holes and clip paths from both, in the same order. So spacing, comments, titles, ids, the order of attributes and the ink's color don't count, but a square that's redrawn from another corner is a revision.
- An SVG that nothing names takes its title, with a number if an icon or a new SVG in the batch has that name. It's new each time that it's pasted.
- A name from a file or the line above is kept whole. A file's loses its ending ".svg", in any letter case, and a line break in it becomes a space. A name from inside the SVG is cut to 60 bytes.
- An icon that was saved with a cut name keeps it, so its file is New. Give the icon its whole name in the editor, and the file will update it.
- A file that's too large, cut short or not an SVG is refused without going into the field. It's listed until you remove it, or drop a file of that name again.

*Paste screens* takes a row for each screen: its name, its size, and its icons' names. A row with exactly a screen's name gives it that size and just those icons, in that order. Any other adds a screen, and unlisted screens are left alone.

- Cells are separated by tabs if the row has any, and otherwise by commas, and may be quoted as in CSV. Blank rows, empty icon cells, repeated icons and spaces around a cell are ignored. A row of empty cells is blank.
- A row is bad if it has no name, its size isn't from 8 to 48 in plain digits, it names an unknown icon, its name is on another row or belongs to several screens, or its quotes can't be read. Nothing is applied while any row is bad. A row's number is that of its line, counting blank ones.

In both dialogs, applying is one change for Undo, and the preview follows other tabs. If another tab's change arrives just as you apply, nothing is applied until you've seen the new preview.

An icon's editor downloads the saved drawing, and not the draft. The file is its text rewritten as XML that a browser opens, with scripts, animations and an editor's own markup made inert. A link keeps its address only if that begins with `#`, `http://` or `https://`. Dropped back in, it's Unchanged, unless the browser had to alter the file's name or the rewriting took it over 20 KB.

## The rules

These are proved for every set, in site/src/rules and site/src/art/frames.stet.

- **The redraw list has at least one icon from every confusable pair, unless both are locked.** Just the pairs with two locks are reported, once each. The list never has a repeat, a locked icon, or one that it could do without.
- **A spared icon is on the list only in place of one that it's confused with, and that's locked or spared too.** Otherwise it's off the list, and every unlocked icon that it's confused with is on.
- **Sparing an icon, or stopping, changes no drawing, lock, screen or verdict,** and leaves the same pairs in the queue. It doesn't keep the icon from being revised. No other change to an icon, a screen or a verdict starts or ends it, short of removing the icon, and a new icon is never spared.
- **A verdict applies only to the drawings and size that it was given on.** It's refused if either drawing has changed by then, and no later change moves it to another drawing or size. A new drawing has no verdicts, and a revision leaves alone the verdict of every pair that the icon isn't in.
- **Going back to an earlier drawing or size brings its verdicts back.** A verdict stays until the same drawings are judged again at that size, or one of its icons is removed.
- **A flash's pictures are rendered from the two drawings that it's given, at the pair's size,** once under each condition.
- **Icons that never share a screen are never paired,** and any two that do are paired at that screen's size.
- **A screen changes only as asked.** Adding, editing or removing one leaves the others alone. Removing an icon only takes that icon off its screens, and no other change to an icon or a verdict touches them.
- **A locked icon keeps its lock and its drawing** until that icon is unlocked or removed.
- **Saving an icon or a screen applies what was changed,** and leaves the rest as it finds it. If a lock refuses the drawing, nothing is saved.
- **Icons that you found confusable are never passed over.** Until you change that verdict, they're queued at every size where they share a screen and have no verdict, even after a redraw.
- **The queue has just the pairs that need a verdict, once each.** None has a verdict on its present drawings. First come those that were judged before a revision or found confusable at another size, and then any others that reach the likeness threshold. In each part the closest go first.
- **Each SVG that's found in a batch goes in the first group that fits.** A name that's found in a file or on the line above is never changed, and is refused if it's over 255 bytes. An SVG can revise only an icon that has exactly its name.
- **An update adds just the new icons, and changes only the drawings that are ticked.** It leaves alone every lock, every locked icon, and the verdicts between icons that it doesn't revise. It changes no existing screen that wasn't chosen, and with no new icons it changes or makes none. What it does to a chosen screen is only tested.
- **Pasted rows change nothing while one is bad.** A row is bad for just the reasons above. A good row gives a screen its name, its size and its icons, in order. Applying adds or replaces those screens, and leaves alone every other screen, icon and verdict.

The proofs stop in these places:

- They're about one change to the set in one tab. They don't cover Undo, Redo, *New set*, opening a file or one tab saving over another, any of which can take away a lock, a verdict or sparing.
- They don't cover what the page passes to a rule, or what it draws of the answer. That includes which icon or screen a dialog saves to, and how alike each pair is.
- A drawing is its SVG text. Turning that into the right pixels, in a flash or anywhere else, is only tested.
- Reading what you paste or drop is only tested: finding the SVGs and their names, whether each can be drawn, whether two draw the same shapes, and reading a row's quotes, names and size.
- They say nothing of a call that panics or never ends.

The compiler checks that no control gives a verdict except through the review, and that the page opens no AlertDialog except through the one that asks before a draft is discarded.

Each set that's read from the browser's storage or a file is checked at run time. It's refused if a screen or a verdict names an icon or a drawing that the set lacks, or if an icon lists one drawing twice. If that's the saved set, the page says so, shows the sample, and offers the saved text to download during that visit. The page also checks, at each answer, that the pair on the stage is the one that it last flashed to the end.

These are only tested. [REVIEWS.md](REVIEWS.md) has open cases where a dialog saves to the wrong screen after another tab's change, or part of a paste is dropped or misnamed.

- that the stage shows a flash's pictures at their true size, that the verdict is saved for those drawings and that size, that a flash which is cut short or leaves the window doesn't count, that other pictures are hidden during one, and that a held key gives one verdict
- that the page draws those lists and says why a pair is asked about, and that each control asks for the right change, including which screens a pasted icon goes on
- that the redraw list has the fewest spared icons, and is then the shortest possible, against brute force on sets of eight icons. Even with only about fifty confusable pairs, the search can stop early, without saying so. The list still covers the pairs, but may be longer, or have more spared icons, than it has to
- that sparing keeps the queue's order, and that a set from before sparing opens with nothing spared and the list that it had
- that a name is read whole from a file or the line above, and that long names fit a phone
- reading SVG, rendering it, and measuring likeness at each pair's size
- that a drawing which would look different at any size isn't taken for unchanged. Looks are the page's own silhouettes, so two that differ only in a gradient are the same
- that applying a batch or rows does what the preview showed, and that doing it again changes nothing. That includes the count of pairs that go back, the numbering of unnamed icons, and that a chosen screen gains the new icons and keeps the rest
- that a downloaded drawing comes back the same, and has no script, handler or address that could run one. That a browser opens it and runs nothing was only checked by hand
- saving, undo, files, and two tabs at once, including that a dialog notices when another tab has replaced the set, and that a tab whose save failed asks before either tab's work is lost
- that the page asks before a draft or an unsaved set is lost, and at no other time. A phone's browser may not ask at a reload
- that the keyboard can go all the way round each dialog, and that the focus isn't lost after *Spare* or *Stop sparing*

Likeness is the share of two icons' ink that doesn't noticeably differ, under whichever condition makes them most alike. It's a heuristic that hasn't been checked against people's eyes, which is why you give the verdict.

## Where the brief is silent

- Size belongs to a screen, from 8 to 48 pixels. Icons that meet at two sizes are judged at each. They're rendered as on a display that isn't high-density.
- One verdict covers all three conditions, and holds in both light and dark mode.
- A judged pair comes back after a revision however unlike it now measures. It's off the redraw list until it's judged again.
- A verdict is tied to an SVG's text, even when the renderer changes. Any change to that text makes a new drawing, and going back to an earlier drawing or size brings its verdicts back.
- Undo, Redo, *New set* and opening a file replace the whole set, locks, sparing and verdicts included.
- An icon can be unlocked, revised and locked again in one visit to its editor. If another tab locks it meanwhile, a new drawing isn't saved until you unlock it.
- Two tabs that edit one icon or screen keep each other's changes. A field that you haven't changed follows the other tab, and if both change one field, the later Save wins.
- When a dialog's draft differs from what's saved, Escape and leaving the page both ask before it's discarded. Its own buttons never ask. Escape in a field of SVG or rows only frees Tab.
- If another tab removes what you're editing, or replaces the set, the dialog keeps your draft but can't save it.
- A flash scrolls its pictures into the window. If any part of them leaves before it ends, it stops and doesn't count, and F starts another. It starts over if its tab is hidden before it ends. Once it has ended, you can scroll away and still answer.
- A key that's held down gives a verdict only as it's first pressed. That goes for Enter on a verdict's button too.
- A confusable pair is on the redraw list only while its icons share a screen at that size. At any other size it's marked *To recheck* until it's judged there, and the stage gives the sizes where it was confused. A redraw doesn't end that, but changing the verdict on the drawings that were confused does.
- Only silhouettes are compared. Every color is ink except white, which cuts a hole unless all that can be seen of the icon is white. A color's alpha counts, and any gradient that has a stop is solid ink.
- An SVG is drawn as a browser draws it as an image, with no page around it. So a paint such as `var(--fill, none)` takes its fallback, or is inherited if it has none. `context-fill` paints nothing, and nor does a `url()` that names no gradient and has no fallback.
- The box that an SVG's width and height give it is fitted into the icon's square, `preserveAspectRatio` is followed, and nothing shows outside that box. It has the viewBox's proportions if they're within 1%, or if a side is missing or a percentage. A viewBox that isn't square and has `preserveAspectRatio="none"` is refused unless it has both sides.
- An SVG may have paths, basic shapes, groups and transforms, in up to 20 KB. Text, images, `<use>` outside a clip path, nested SVGs, style sheets, masks, filters, markers, patterns, dashes, strokes that are stretched or don't scale, and transforms about a moved origin are refused. So is an SVG that's cut short, or has nothing to see.
- A value that the page can't work out is refused too, with the reason:
  - a paint that isn't a plain color, such as `light-dark()`, a system color or a misspelled one
  - a `var()` that isn't a paint, or whose variable the SVG itself sets
  - a gradient that's in another file, is inside something hidden, or takes its stops through over 16 others
  - a DOCTYPE's entity in a style, in a value that's drawn, or among the shapes
  - an animation, even `<set>`, a blend mode, `systemLanguage` or `requiredExtensions`
  - an SVG element with a namespace prefix, or a `<switch>` that doesn't begin with a shape or a group
- Some differences from a browser remain. CSS backgrounds and outlines aren't drawn, and what comes before the `<svg>` is ignored, such as a linked style sheet. A mistake that a browser would skip may be read another way, such as a link inside a link, or a misspelled keyword in a `style` that overrides an attribute.
- A clip path is drawn as a browser draws it, and one that refers to nothing clips nothing. It's refused if it's on the `<svg>` itself, is sized to a bounding box, is a CSS shape or in another file, has text in it, is itself clipped, or is inside something hidden. So are clip paths with over 10,000 segments in all, counting each use, which those of one rectangle never reach.
- As in a browser, a translucent group or element fades as one, and a corner is cut off at the SVG's own miter limit. Curves are followed by short lines, so a thick stroke on a very tight bend can be slightly off.
- If an icon's translucent or clipped groups are over 16 deep, its sharp picture is drawn from its pixels at 48 px.
- A saved icon that's no longer accepted stays in its set and its downloads. It's blank wherever it's shown or compared, its tile is marked, and its editor says why.

## The code

In site/src, rules/ has the proved rules, and art/ reads, renders and compares drawings. Neither has vars or views. state/ holds the set and what's derived from it, and views/ draws them.

The page uses Stet's look, icons, tabs, dialogs, toasts, tooltips, shortcuts, MultiSelect, uploads, data_table, code_view and undo. It leaves out menus, since its few commands fit as buttons; sortable, since the order of a screen's icons changes no result; zoomable, since *Look closer* already shows every pixel; and diff_view, since revisions are compared as pictures. The spared icons, and the previews of a batch and of rows, are short lists with no columns, so they aren't data_tables. Nothing in it is nested or resizable, so it has no tree_view or panes.
