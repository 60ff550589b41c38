import uploads
import widgets/tooltips
import ./state/draft
import ./views/diagnosis { Diagnosis }
import ./views/paste_dialog { PasteDialog }
import ./views/strip { Strip }
import ./views/summary { Summary }
import ./views/top_bar { TopBar }

view Page() {
  <div class="viewer dark" on.paste={draft.take_paste(event)}>
    <uploads.DropZone on.files={draft.take_files(value)}>
      <TopBar/>
      <main>
        <Summary/>
        <Strip/>
        <Diagnosis/>
      </main>
      if draft.is_open { <PasteDialog/> }
    </uploads.DropZone>
    <tooltips.Tooltips/>
  </div>
}
