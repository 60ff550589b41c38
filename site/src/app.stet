import uploads
import widgets/toasts
import widgets/tooltips
import ./state/commands
import ./state/draft
import ./state/saved
import ./state/session
import ./views/close_up { CloseUp }
import ./views/diagnosis { Diagnosis }
import ./views/help { Help }
import ./views/paste_dialog { PasteDialog }
import ./views/strip { Strip }
import ./views/stutter_list { StutterList }
import ./views/summary { Summary }
import ./views/top_bar { TopBar }

// Only the list of sessions and the dialog's "Find stutters" can open or save other timings.
claim never uses session.open except [top_bar.SessionPicker, draft.submit]
claim never uses session.keep_own except [draft.submit]
claim never uses saved.keep_own except [draft.submit]
claim never uses draft.submit except [PasteDialog]

view Page() {
  <div class="viewer dark" on.keydown={commands.press(event)} on.paste={draft.take_paste(event)}>
    <uploads.DropZone on.files={draft.take_files(value)}>
      <TopBar/>
      <main>
        <Summary/>
        <Strip/>
        <div id="inspector"><CloseUp/><Diagnosis/></div>
        <StutterList/>
      </main>
      if draft.is_open { <PasteDialog/> }
    </uploads.DropZone>
    if commands.shows_help { <Help/> }
    <toasts.ToastList/>
    <tooltips.Tooltips/>
  </div>
}
