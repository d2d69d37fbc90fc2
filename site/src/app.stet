import site
import widgets/dialog
import widgets/tabs
import widgets/toasts
import widgets/tooltips
import ./commands
import ./rules/icon_set { IconSet }
import ./state/findings
import ./state/navigation { Section }
import ./state/review
import ./views/draft_dialog { DraftDialog }
import ./views/gallery { Gallery }
import ./views/icon_editor { IconEditor }
import ./views/masthead { Masthead }
import ./views/pairs_tab { PairsTab }
import ./views/redraw_tab { RedrawTab }
import ./views/review_tab { ReviewTab }
import ./views/screens_tab { ScreensTab }

const config = site.Config { base: "./" }

// No control can give a verdict except through the review, which waits for a whole flash.
claim never uses IconSet.judge except [review.answer]

// A dialog that holds a form has to be a DraftDialog, so that Escape asks before discarding it.
claim never uses dialog.AlertDialog except [DraftDialog, dialog.ConfirmDialog]

view Page() {
  <div class="app" on.keydown={commands.press(event)}>
    <Masthead/>
    <main>
      <SectionTabs/>
      <tabs.Panel id="sections" class="panel">
        match navigation.section {
          :icons => <Gallery/>
          :screens => <ScreensTab/>
          :review => <ReviewTab/>
          :redraw => <RedrawTab/>
          :pairs => <PairsTab/>
        }
      </tabs.Panel>
    </main>
    if navigation.edited_icon is some(id) {
      <IconEditor key={id} id={id} on.close={navigation.close_editor()}/>
    }
    <dialog.ConfirmDialog/>
    <toasts.ToastList/>
    <tooltips.Tooltips/>
  </div>
}

view SectionTabs() {
  <tabs.Tabs
    id="sections"
    aria-label="Sections"
    items={Section.all}
    selected={navigation.section}
    on.select={navigation.go_to(value)}
  >
    view label(section) {
      <span>{section.label}</span>
      if work_in(section) > 0 { <b class="count">"{work_in(section)}"</b> }
    }
  </tabs.Tabs>
}

fn work_in(section: Section) -> Int {
  match section {
    :review => findings.queue.size
    :redraw => findings.to_redraw.icons.size + findings.to_redraw.stuck.size
    else => 0
  }
}
