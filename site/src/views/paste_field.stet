// A field for text that's pasted, or opened from a file.
import icons { Icon }
import uploads
import ../session

// The `children` go under it, and say what's wrong with it.
pub view PasteField(
  id: HtmlName,
  label: Str,
  open_label: Str,
  edit text: Text,
  children: view() = view() {},
  ...textarea,
) {
  var is_file_unreadable = false

  action open(file: File) {
    restart if running

    contents = await Files.read_text(file)
    @is_file_unreadable = contents is none
    if contents is some(found) { @text = found }
  }

  <uploads.DropZone class="paste" on.files={if value.first() is some(file) { open(file) }}>
    <div class="caption">
      <label for={id}>{label}</label>
      <uploads.FileButton
        class="ghost small"
        aria-label={open_label}
        multiple={false}
        on.files={if value.first() is some(file) { open(file) }}
      >
        <Icon name={icons.folder_open}/>"Open a file"
      </uploads.FileButton>
    </div>
    <textarea
      id={id}
      readonly={session.open.running}
      wrap="off"
      spellcheck="false"
      value={edit @text}
      on.input={@is_file_unreadable = false}
      ...
    ></textarea>
    if @is_file_unreadable {
      <p class="alert danger" role="alert">"That file isn’t UTF-8 text."</p>
    }
    children()
  </uploads.DropZone>
}
