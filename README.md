# Icons Too Much Alike

An icon that's distinct on a large canvas can be the twin of its neighbor in a toolbar. This page finds the icons that look alike when they're small, blurred or dimmed, asks you only about those that people will see together, and gives you a short list to redraw.

It runs in the browser with no server, and is written in Stet, whose pages are experimental. It has been tried only in Chromium.

    stet run --watch    # serves it, and prints its address (needs Node 22.15 or later)
    stet test           # runs the tests, some of them in Chromium
    stet prove          # proves the claims
    stet release        # writes the site to site/dist

## Using it

1. **Icons.** Try the generated set, or choose *New set* and paste or drop your own SVGs.
2. **Screens.** Say which icons appear together, and at what size. Arcs join the ones that look alike.
3. **Review.** Each close pair flashes at its true size: small, then blurred, then dimmed. Press D for distinct, C for confusable, or F to see it again.
4. **Redraw.** Revise the icons on the list, or lock one that mustn't change. The editor scores a draft against its neighbors as you type, and offers sketches to start from. Saving requeues that icon's pairs.
5. **Pairs** lists every pair, so you can change a verdict or judge one that the queue left out.

Your work is saved in the browser, and can be downloaded as one file. Undo takes back the last 100 changes, until you reload or another tab changes the set.

## The rules

These are proved for every set, in site/src/rules.

- **The redraw list has at least one icon from every confusable pair, unless both are locked.** Exactly those pairs are reported. The list never has a locked icon, or one that it could do without.
- **A verdict applies only to the drawings and size that it was given on.** It's refused if either drawing has changed by then, and no later change moves it to another drawing or size. A new drawing has no verdicts, and a revision leaves alone the verdict of every pair that the icon isn't in.
- **Icons that never share a screen are never paired,** and any two that do are paired at that screen's size.
- **The queue has exactly the pairs that lack a verdict** and either reach the likeness threshold or were judged before a revision.

These are only tested:

- that the page draws those lists, and takes a verdict only on a pair that it has flashed in full
- that the redraw list is the shortest possible, against brute force on sets of eight icons. On a very tangled set the search stops early, and the list may be longer than the shortest
- reading SVG, rendering it, measuring likeness, and the queue's order
- saving, undo, files, and two tabs at once

Likeness is the share of two icons' ink that doesn't noticeably differ, under whichever condition makes them most alike. It's a heuristic that hasn't been checked against people's eyes, which is why you give the verdict.

## Where the brief is silent

- Size belongs to a screen, from 8 to 48 pixels. Icons that meet at two sizes are judged at each. They're rendered as on a display that isn't high-density.
- One verdict covers all three conditions, and holds in both light and dark mode.
- A judged pair comes back after a revision however unlike it now measures. It's off the redraw list until it's judged again.
- Going back to an earlier drawing or size brings its verdicts back. Any change to an SVG's text makes it a new drawing.
- A confusable pair counts only while its icons share a screen at that size.
- Only silhouettes are compared. Every color is ink except white, which cuts a hole unless the whole icon is white.
- An SVG may have paths, basic shapes, groups and transforms, in up to 20 KB. Text, images, `<use>`, nested SVGs, style sheets, masks, filters, markers, dashes and stretched strokes are refused. Clip paths are ignored, with a warning.

## The code

In site/src, rules/ has the proved rules, and art/ reads, renders and compares drawings. Neither has vars or views. state/ holds the set and what's derived from it, and views/ draws them.

The page uses Stet's look, icons, tabs, dialogs, toasts, tooltips, shortcuts, MultiSelect, uploads, data_table, code_view and undo. It leaves out menus, since its few commands fit as buttons; sortable, since the order of a screen's icons changes no result; zoomable, since *Look closer* already shows every pixel; and diff_view, since revisions are compared as pictures. Nothing in it is nested or resizable, so it has no tree_view or panes.
