import uploads
import widgets/toasts
import widgets/tooltips
import ./state/commands
import ./state/draft
import ./views/close_up { CloseUp }
import ./views/diagnosis { Diagnosis }
import ./views/help { Help }
import ./views/paste_dialog { PasteDialog }
import ./views/strip { Strip }
import ./views/stutter_list { StutterList }
import ./views/summary { Summary }
import ./views/top_bar { TopBar }

view Page() {
  <div class="viewer dark" on.keydown={commands.press(event)} on.paste={draft.take_paste(event)}>
    <uploads.DropZone on.files={draft.take_files(value)}>
      <TopBar/>
      <main>
        <Summary/>
        <Strip/>
        <div id="inspector"><CloseUp/><Diagnosis/></div>
        <StutterList/>
      </main>
      if draft.is_open { <PasteDialog/> }
    </uploads.DropZone>
    if commands.shows_help { <Help/> }
    <toasts.ToastList/>
    <tooltips.Tooltips/>
  </div>
}
